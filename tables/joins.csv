word,before,becomes
yn,m,ym
yn,ng,yng
a,a e i o u w y,ac
â,a e i o u w y,ag
gyda,a e i o u w y,gydag
tua,a e i o u w y,tuag
