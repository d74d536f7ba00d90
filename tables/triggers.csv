word,mutation,with_article
am,soft,
ar,soft,
at,soft,
dan,soft,
dros,soft,
drwy,soft,drwy'r
gan,soft,
heb,soft,
i,soft,i'r
neu,soft,neu'r
o,soft,o'r
tan,soft,
trwy,soft,trwy'r
wrth,soft,
yn,nasal,
a,aspirate,a'r
â,aspirate,â'r
gyda,aspirate,gyda'r
tua,aspirate,tua'r
cau,,cau'r
