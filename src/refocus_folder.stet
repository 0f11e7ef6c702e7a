// Saves the results of refocus in their folder.
//
// The report is removed before anything else changes, and is saved last. So a folder that has one
// holds the whole of one run. The views folder is made before that, so a run's picture always has
// one or the other beside it.
import cores
import io
import queue
import tasks
import ./folder {
  is_view_name, max_open_views, refocused_name, report_name, view_name, views_name, would_replace,
}
import ./light_field { LightField }
import ./open_folder { OpenFolder }
import ./picture { Color, Side }
import ./report
import ./source { Source, Unreadable }
import ./spared { AtRisk, Foreign }
import ./unpick { Plan, Unpicked, develop }

// The disk takes longer than all the rest. So the views are written first, and it works on them
// while the focus is searched for.
pub fn save(out: OpenFolder, plan: Plan, inputs: [Path]) -> Unpicked {
  // Nothing is changed by its path, which may lead to another folder by then.
  claim never uses files except [
    files.read,
    io.Folder.lock,
    io.Folder.make_folders,
    io.Folder.remove,
    io.Folder.create_new,
    io.Folder.save,
    io.Folder.sync,
    io.File.write_at,
    io.File.sync,
  ]

  // Nothing in the folder changes until it's locked, and found to hold no input or foreign file.
  claim before would_replace(_, _) { out.is_locked() }
  claim before fail_if_foreign(checked) { identical(checked, out) and out.is_locked() }
  claim before io.Folder.make_folders(place, _, _, _) {
    identical(place, out.files)
      and (every input in inputs { would_replace(out.path, input) returned false })
      and fail_if_foreign returned _
  }

  // Nothing is removed until there's a views folder, which shows the next run whose picture this
  // is.
  claim before io.Folder.remove(place, _, _) {
    (identical(place, out.files) or is_views_of(out, place))
      and fail_if_foreign returned _
      and make_views returned _
  }

  // No result changes until the folder is locked, and its old report is gone for good.
  claim before io.Folder.remove(_, name, durable) {
    out.is_locked() and ((name == report_name and durable) or has_no_report(out))
  }

  claim before write_views(place, _, _) {
    is_views_of(out, place) and out.is_locked() and has_no_report(out)
  }

  claim before io.Folder.save(place, _, _, _, _) {
    identical(place, out.files) and out.is_locked() and has_no_report(out)
  }

  // Neither the picture nor the report is saved unless all the views were written, and the frame
  // was still the same once the picture had been made.
  claim before io.Folder.save(_, _, _, _, _) {
    write_views returned _
      and develop returned _
      and Source.fail_if_changed(plan.field.raw) returned _
  }

  claim before Source.fail_if_changed(_) { write_views returned _ and develop returned _ }

  // The views, the picture and the report all come from this plan.
  claim before write_views(_, field, _) { identical(field, plan.field) }
  claim before develop(developed) { identical(developed, plan) }
  claim before io.Folder.save(_, name, bytes, _, _) {
    any develop returned done {
      (name == refocused_name(plan.field.shape.color) and bytes == done.refocused.file)
        or (name == report_name and any report.full(planned, reported) returned text {
          identical(planned, plan) and identical(reported, done) and bytes == text.bytes
        })
    }
  }

  // The report comes last, once no sync has failed and the picture is saved.
  claim before report.full(_, _) {
    any io.Folder.sync(place, below) returned _ { below == "" and is_views_of(out, place) }
  }

  claim before report.full(_, _) {
    io.Folder.save(path: refocused_name(plan.field.shape.color)) returned _
      and io.File.sync never failed
  }

  _lock = out.files.lock()
  {
    for input in inputs {
      if would_replace(out.path, input) { fail AtRisk { file: input.display() } }
    }

    out.fail_if_moved()  // That was asked of its path.
    fail_if_foreign(out)
  } catch io.Error(error) {
    fail Unreadable { error }
  }

  views = make_views(out)
  out.files.remove(report_name)

  // An earlier run may have had more views, or another color.
  old_views = views.files.list_names().filter(name => is_view_name(name))
  _ = cores.map(old_views, name => views.files.remove(name, durable: false))
  for color in Color.all { out.files.remove(refocused_name(color)) }

  // A view is open while it's written, while it waits in the queue and while it's synced.
  at_once = max(max_open_views() / 3, 1)
  (done, _) = with Unsynced = queue.Queue<io.File>.new(at_once) {
    tasks.all(
      () => {
        write_views(views.files, plan.field, min(at_once, max_group_views))
        queue.close(unsynced)
        developed = develop(plan)
        plan.field.raw.fail_if_changed()
        out.files.save(refocused_name(plan.field.shape.color), developed.refocused.file)
        developed
      },
      () => tasks.map_index(min(min(at_once, max_syncs), plan.exposures.size), _ => {
        while queue.pop(unsynced) is :ok(file) { file.sync() }
      }),
    )
  }

  views.files.sync()
  if not out.is_moved() { views.fail_if_moved() }  // The report mustn't vouch for other views.
  out.files.save(report_name, report.full(plan, done))
  done
}

fn fail_if_foreign(out: OpenFolder) {
  if out.files.exists(report_name) {
    if report.spacing_in(out.start_of(report_name)) is not none { return }
    fail Foreign { file: out.name_of(report_name) }
  }

  if out.stat(views_name)?.kind == :folder { return }
  for color in Color.all {
    picture = refocused_name(color)
    if out.files.exists(picture) { fail Foreign { file: out.name_of(picture) } }
  }
}

fn make_views(out: OpenFolder) -> OpenFolder {
  claim if succeeds { io.Folder.make_folders(durable: true) returned _ }

  out.files.make_folders(out.follow(views_name))
  out.subfolder(views_name)
}

spec fn is_views_of(out: OpenFolder, place: io.Folder) -> Bool {
  any OpenFolder.subfolder(parent, name) returned views {
    identical(parent, out) and name == views_name and identical(views.files, place)
  }
}

spec fn has_no_report(out: OpenFolder) -> Bool {
  any io.Folder.remove(place, name, _) returned _ {
    identical(place, out.files) and name == report_name
  }
}

const max_syncs = 32
const max_group_views = 32

// A core separates this much of each view in a group at a time.
const piece_bytes = 64 * 1024

shared port Unsynced = queue.Queue<io.File> { handle }

fn unsynced(take request: queue.Request<io.File>) -> queue.Response<io.File> {
  Unsynced.handle(request)
}

fn write_views(views: io.Folder, field: LightField, group_views: Side) {
  size = field.shape.file_size()
  starts = List.filled_by(size.ceil_div(piece_bytes), i => i * piece_bytes)
  for group in field.spacing.groups(group_views) {
    files = group.views().map(view => {
      views.create_new(view_name(view, field.shape.color), replacing: none)
    })

    _ = cores.map(starts, start => {
      field.split(
        group,
        start,
        min(start + piece_bytes, size),
        (i, bytes) => files[i].write_at(start, bytes),
      )
    })

    for file in take files {
      if not queue.put(unsynced, file) { fail views.error("", :canceled) }
    }

    _ = tasks.sleep(0s)  // This lets their syncs start.
  }
}
