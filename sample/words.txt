# A word, and how often it's used. The counts are made up.
i 900
long 600
em 520
na 480
ol 450
bilong 400
mi 380
yu 260
go 200
kam 170
stap 160
bai 150
no 140
man 120
tok 120
wanpela 110
dispela 110
gat 100
meri 90
haus 80
mama 70
papa 70
nau 70
taim 60
kaikai 60
lukim 60
kisim 60
pikinini 50
save 50
wok 50
wara 40
pik 40
pis 30
gaden 30
kaukau 30
banana 20
kanu 20
san 20
mun 15
nem 15
pinis 60
lapun 15
pisin 15
singsing 15
diwai 25
maunten 12
kokonas 12
nil 4
pen 4
lam 4
kina 20
fopela 8
san|glas 1   # The mark says that this has n and g, and not ng.
