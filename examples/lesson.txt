title: Southern Quechua: at home and at the market

quechua:     Wasi-cha-yki-kuna-manta=m hamu-chka-ni.
gloss:       house-DIM-2SG.POSS-PL-ABL=DIR come-PROG-1SG
translation: I am coming from your little houses.
links:       wasi kuna > houses; cha > little; yki > your; manta > from
links:       hamu > coming; chka > am coming; ni > I

quechua:     Mana=m yacha-ni=chu.
gloss:       not=DIR know-1SG=NEG
translation: I do not know.
links:       mana chu > do not; yacha > know; ni > I

quechua:     Yanapa-wa-na-yki-paq=mi hamu-rqa-ni.
gloss:       help-1SG.OBJ-NMLZ-2SG-PURP=DIR come-PST-1SG
translation: I came so that you would help me.
links:       yanapa > help; wa > me; na paq > so that would; yki > you; hamu rqa > came; ni > I

quechua:     Qayna p'unchaw mama-y-pa ñaña-n hatun qhatu-pi ranti-sqa-n papa-kuna-ta wawa-n-kuna-paq wayk'u-rqa-n.
gloss:       previous day mother-1SG.POSS-GEN sister-3.POSS big market-LOC buy-NMLZ-3.POSS potato-PL-ACC child-3.POSS-PL-BEN cook-PST-3
translation: Yesterday my mother's sister cooked for her children the potatoes that she had bought at the big market.
links:       qayna p'unchaw > yesterday; mama pa > mother's; y > my; ñaña > sister
links:       hatun > big; qhatu > market; pi > at; ranti > bought; sqa > that had; n#2 > she
links:       papa kuna#1 > potatoes; wawa kuna#2 > children; n#3 > her; paq > for
links:       wayk'u rqa > cooked

quechua:     Para-pti-n=qa mana=m chakra-nchik-man llamk'a-q ri-sunchik=chu.
gloss:       rain-DS-3=TOP not=DIR field-1PL.INCL.POSS-ALL work-AG go-1PL.INCL.FUT=NEG
translation: We will not go to our field to work if it rains.
links:       para > rains; pti > if; n > it; mana chu > not; chakra > field; nchik > our
links:       man > to#1; llamk'a > work; q > to#2; ri > go; sunchik > we will
