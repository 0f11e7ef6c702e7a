P6
# take 3
45 17
65535
;G@-p,m7MMKq4jfg:,HnC<Ak`k4Te.9)G;b4;G@-p,^fYbJq4jfg:,HnC<Ak`k4Te.9)G;b4(ANtta^fYbJq4jfg:,HnC<Ak`k4Te.r/M5hb(ANtta^fYbJq4jfg:,HnC<AkL`S_Hos_GXYXF:)d@,5OHp+*<o0vTas_GXYXF:)d@,5OHp+*<o0vTaqJmj:rF:)d@,5OHp+*<o0vTaqJmj:riN@0O35OHp+*<o0vTaqJmj:riN@0O3g2RqI5<o0vTaqJmj:riN@0O3_YWbias@Q0ZHL`S_HoS]cB?Z.(Tg4gavkhG=_YWbias_GXYXL`S_HoS]cB?Z.(Tg4gavkhG=F:)d@,s_GXYXL`S_HoS]cB?Z.(Tg4g5OHp+*F:)d@,s_GXYXL`S_HoS]cB?Z4jfg:,^fYbJq(ANttar/M5hbnYsZ)U^fYbJq(ANttar/M5hbnYsZ)Uz-])(O(ANttar/M5hbnYsZ)Uz-])(OnJY+q:r/M5hbnYsZ)Uz-])(OnJY+q:A6Ob6<nYsZ)Uz-])(OnJY+q:yO^OsGG?GF;LVSeloBej*zWk=`(lAL)/pTusyO^OsGRv);uOVSeloBej*zWk=`(lAL)/pTus7WfX=aRv);uOVSeloBej*zWk=`(lALG3Dx?=7WfX=aRv);uOVSeloBej*zWkVSeloBRv);uO7WfX=aG3Dx?=JLCM/*Rv);uO7WfX=aG3Dx?=JLCM/*)+A>ho7WfX=aG3Dx?=JLCM/*)+A>hoQ@50pVG3Dx?=JLCM/*)+A>hoQ@50pV=p1-)dJLCM/*)+A>hoQ@50pVQ7YucoJWHIAaC^y8S4T4rcnBmqC3rL0z:J[IQ7YucoRMK/xuC^y8S4T4rcnBmqC3rL0z:J[I5eQWHYRMK/xuC^y8S4T4rcnBmqC3rLj+lm9*5eQWHYRMK/xuC^y8S4T4rcnB.MMUh[vEbL(Q<D1xW94@I*uz/kYaU5vEbL(Q<D1xW94@I*uz/kYaU5A]v7:<<D1xW94@I*uz/kYaU5A]v7:<DL8[LU4@I*uz/kYaU5A]v7:<DL8[LUg`g@nQ/kYaU5A]v7:<DL8[LU>*(xgdGilE4d.MMUh[j7wUz/?htTjI(-/m+[>*(xgdvEbL(Q.MMUh[j7wUz/?htTjI(-/m+[<D1xW9vEbL(Q.MMUh[j7wUz/?htTjI4@I*uz<D1xW9vEbL(Q.MMUh[j7wUz/C^y8S4RMK/xu5eQWHYj+lm9*<FQpQgRMK/xu5eQWHYj+lm9*<FQpQgo(NZ4t5eQWHYj+lm9*<FQpQgo(NZ4tO)Y3>Ej+lm9*<FQpQgo(NZ4tO)Y3>EQadqVM<FQpQgo(NZ4tO)Y3>E_YWbias@Q0ZHL`S_HoS]cB?Z.(Tg4gavkhG=_YWbias_GXYXL`S_HoS]cB?Z.(Tg4gavkhG=F:)d@,s_GXYXL`S_HoS]cB?Z.(Tg4g5OHp+*F:)d@,s_GXYXL`S_HoS]cB?ZL`S_Hos_GXYXF:)d@,5OHp+*<o0vTas_GXYXF:)d@,5OHp+*<o0vTaqJmj:rF:)d@,5OHp+*<o0vTaqJmj:riN@0O35OHp+*<o0vTaqJmj:riN@0O3g2RqI5<o0vTaqJmj:riN@0O3yO^OsGG?GF;LVSeloBej*zWk=`(lAL)/pTusyO^OsGRv);uOVSeloBej*zWk=`(lAL)/pTus7WfX=aRv);uOVSeloBej*zWk=`(lALG3Dx?=7WfX=aRv);uOVSeloBej*zWkRiJiTBIJ_<t-b4Y*y1rdkFa5kD;^SUIJ_<t-b4Y*y1rdkFa5kD;^SUkj5+41b4Y*y1rdkFa5kD;^SUkj5+41[dyy8KrdkFa5kD;^SUkj5+41[dyy8K)U3LywkD;^SUkj5+41[dyy8KFbxc>e,5(eEbRiJiTBHKX[/)r<LCEh?F</5)Fbxc>eIJ_<t-RiJiTBHKX[/)r<LCEh?F</5)b4Y*y1IJ_<t-RiJiTBHKX[/)r<LCEhrdkFa5b4Y*y1IJ_<t-RiJiTBHKX[/)VSeloBRv);uO7WfX=aG3Dx?=JLCM/*Rv);uO7WfX=aG3Dx?=JLCM/*)+A>ho7WfX=aG3Dx?=JLCM/*)+A>hoQ@50pVG3Dx?=JLCM/*)+A>hoQ@50pV=p1-)dJLCM/*)+A>hoQ@50pV>*(xgdGilE4d.MMUh[j7wUz/?htTjI(-/m+[>*(xgdvEbL(Q.MMUh[j7wUz/?htTjI(-/m+[<D1xW9vEbL(Q.MMUh[j7wUz/?htTjI4@I*uz<D1xW9vEbL(Q.MMUh[j7wUz/.MMUh[vEbL(Q<D1xW94@I*uz/kYaU5vEbL(Q<D1xW94@I*uz/kYaU5A]v7:<<D1xW94@I*uz/kYaU5A]v7:<DL8[LU4@I*uz/kYaU5A]v7:<DL8[LUg`g@nQ/kYaU5A]v7:<DL8[LU_YWbias@Q0ZHL`S_HoS]cB?Z.(Tg4gavkhG=_YWbias_GXYXL`S_HoS]cB?Z.(Tg4gavkhG=F:)d@,s_GXYXL`S_HoS]cB?Z.(Tg4g5OHp+*F:)d@,s_GXYXL`S_HoS]cB?Zh7R@PNL:r:KobSQEf6T4>-J79AwwKkL:r:KobSQEf6T4>-J79AwwKk=kgdw`bSQEf6T4>-J79AwwKk=kgdw`>+VT]+T4>-J79AwwKk=kgdw`>+VT]+HG29++9AwwKk=kgdw`>+VT]+[508U`W-ME7.h7R@PN1^^yUs=6z2gpwoA:]A[508U`L:r:Koh7R@PN1^^yUs=6z2gpwoA:]AbSQEf6L:r:Koh7R@PN1^^yUs=6z2gpT4>-J7bSQEf6L:r:Koh7R@PN1^^yUsL`S_Hos_GXYXF:)d@,5OHp+*<o0vTas_GXYXF:)d@,5OHp+*<o0vTaqJmj:rF:)d@,5OHp+*<o0vTaqJmj:riN@0O35OHp+*<o0vTaqJmj:riN@0O3g2RqI5<o0vTaqJmj:riN@0O3Fbxc>e,5(eEbRiJiTBHKX[/)r<LCEh?F</5)Fbxc>eIJ_<t-RiJiTBHKX[/)r<LCEh?F</5)b4Y*y1IJ_<t-RiJiTBHKX[/)r<LCEhrdkFa5b4Y*y1IJ_<t-RiJiTBHKX[/)RiJiTBIJ_<t-b4Y*y1rdkFa5kD;^SUIJ_<t-b4Y*y1rdkFa5kD;^SUkj5+41b4Y*y1rdkFa5kD;^SUkj5+41[dyy8KrdkFa5kD;^SUkj5+41[dyy8K)U3LywkD;^SUkj5+41[dyy8K>*(xgdGilE4d.MMUh[j7wUz/?htTjI(-/m+[>*(xgdvEbL(Q.MMUh[j7wUz/?htTjI(-/m+[<D1xW9vEbL(Q.MMUh[j7wUz/?htTjI4@I*uz<D1xW9vEbL(Q.MMUh[j7wUz/8tz3-[hTm2noyV:RD/dhsiK64eJyy8hTm2noyV:RD/dhsiK64eJyy8/)sQ:FyV:RD/dhsiK64eJyy8/)sQ:FdG[Uy4dhsiK64eJyy8/)sQ:FdG[Uy4Z:MW?z4eJyy8/)sQ:FdG[Uy4V3aij-@us@1W8tz3-[I5DN[l5yQU4[kvi^w>V3aij-hTm2no8tz3-[I5DN[l5yQU4[kvi^w>yV:RD/hTm2no8tz3-[I5DN[l5yQU4[dhsiK6yV:RD/hTm2no8tz3-[I5DN[l.MMUh[vEbL(Q<D1xW94@I*uz/kYaU5vEbL(Q<D1xW94@I*uz/kYaU5A]v7:<<D1xW94@I*uz/kYaU5A]v7:<DL8[LU4@I*uz/kYaU5A]v7:<DL8[LUg`g@nQ/kYaU5A]v7:<DL8[LU[508U`W-ME7.h7R@PN1^^yUs=6z2gpwoA:]A[508U`L:r:Koh7R@PN1^^yUs=6z2gpwoA:]AbSQEf6L:r:Koh7R@PN1^^yUs=6z2gpT4>-J7bSQEf6L:r:Koh7R@PN1^^yUsh7R@PNL:r:KobSQEf6T4>-J79AwwKkL:r:KobSQEf6T4>-J79AwwKk=kgdw`bSQEf6T4>-J79AwwKk=kgdw`>+VT]+T4>-J79AwwKk=kgdw`>+VT]+HG29++9AwwKk=kgdw`>+VT]+Fbxc>e,5(eEbRiJiTBHKX[/)r<LCEh?F</5)Fbxc>eIJ_<t-RiJiTBHKX[/)r<LCEh?F</5)b4Y*y1IJ_<t-RiJiTBHKX[/)r<LCEhrdkFa5b4Y*y1IJ_<t-RiJiTBHKX[/)o[nr.[gXAEOv?bo:a;77[9nt]5(]osgXAEOv?bo:a;77[9nt]5(]osUK=,Jy?bo:a;77[9nt]5(]osUK=,Jy?M6JvD77[9nt]5(]osUK=,Jy?M6JvDl=5OwQ]5(]osUK=,Jy?M6JvD-z82Pjj>bvI(o[nr.[DZdC=8Z3_+WBjO0Ny.-z82PjgXAEOvo[nr.[DZdC=8Z3_+WBjO0Ny.?bo:a;gXAEOvo[nr.[DZdC=8Z3_+WB77[9nt?bo:a;gXAEOvo[nr.[DZdC=8RiJiTBIJ_<t-b4Y*y1rdkFa5kD;^SUIJ_<t-b4Y*y1rdkFa5kD;^SUkj5+41b4Y*y1rdkFa5kD;^SUkj5+41[dyy8KrdkFa5kD;^SUkj5+41[dyy8K)U3LywkD;^SUkj5+41[dyy8K