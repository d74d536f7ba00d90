mutation,from,to
soft,p,b
soft,t,d
soft,c,g
soft,b,f
soft,d,dd
soft,g,
soft,m,f
soft,ll,l
soft,rh,r
nasal,p,mh
nasal,t,nh
nasal,c,ngh
nasal,b,m
nasal,d,n
nasal,g,ng
aspirate,p,ph
aspirate,t,th
aspirate,c,ch
