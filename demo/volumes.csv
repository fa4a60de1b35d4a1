barcode,title,branch,holdings,condition,width_mm,keep
C101,Coastal Botany,Central,v.1 (1990),good,48,
C102,Coastal Botany,Central,v.2 (1991),excellent,50,
C103,Coastal Botany,Central,"v.3:no.1-6,9-12",good,41,
E201,Coastal Botany,East,v.1:no.1-6,good,29,
E202,Coastal Botany,East,v.1:no.7-v.2:no.6,good,52,
E203,Coastal Botany,East,v.2:no.7-v.3:no.6,poor,53,
E204,Coastal Botany,East,v.3:no.9-v.4:no.4,fair,36,
H301,Coastal Botany,Harbor,v.1-2,fair,92,
H302,Coastal Botany,Harbor,v.3:no.1-4,good,19.5,
C110,Mill History Leaflets,Central,no.1-24,good,30,
C111,Mill History Leaflets,Central,no.25-48,good,30,
E210,Mill History Leaflets,East,no.1-12,good,18,yes
H310,Mill History Leaflets,Harbor,"no.13-36,41/42",excellent,33,
