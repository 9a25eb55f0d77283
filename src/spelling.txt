; English spelling rules. Each line gives some sounds, and then the spellings that make them.
; In a spelling, the letters in brackets are the ones that are read, and the rest is what has to be
; around them. The first spelling that fits wins, so exceptions come before the general rule.
;
;   #  the edge of the word      V  a vowel letter      F  e, i or y
;   C  a consonant letter        *  any number of consonant letters
;   +  a vowel letter anywhere further from the brackets
;   E  an ending that lengthens the vowel before it, as in bake, bakes, baker and baking
;
; A spelling can look at eight letters on each side of its opening bracket, and "#*" or "+" can only
; be at its start.

; A
uh     = #[a]# #[a]bout #[a]bove #[a]way #[a]gain #[a]round #[a]live #[a]lone #[a]head #[a]nother
o r    = #[are]#
e r    = [air] [are]# [are]s# [are]d# [are]ful #*[ar]y# #*[arr]V #*[ar]ing
e      = #[a]ny #m[a]ny s[ai]d ag[ai]n s[ay]s
uh n   = +Ct[ain]#
ai     = #ch[ai]# #th[ai]#
a      = pl[ai]t pl[ai]d s[al]mon #[a]ster #m[a]ster #f[a]ster s[a]ster #pl[a]ster
o      = [aa]
ay     = [ai] [ay]
a f    = l[augh]
aw     = [augh] [au] [aw] w[a]ter #*[a]ll# #*[a]lls# #*[a]llE [a]lt #[a]lways [a]ld [al]k
a      = [a]x h[al]f c[al]f h[al]ves #h[a]ve #h[a]ving
o      = [al]m f[a]ther w[a]sh w[a]tch w[a]nt w[a]nd #w[a]s# wh[a]t sw[a]n sw[a]p qu[a]C sp[a]#
aw r   = w[ar] wh[ar] qu[ar]
er     = +C[ar]# +C[ar]s# +C[ar]d# +C[ar]y#
a r    = [arr]
o r    = [ar]C [ar]#
i      = +C[a]ge# +C[a]ges#
uh     = +C[a]ble +C[a]l# +C[a]ls# +C[a]n# +C[a]nt# +C[a]nce +[a]# +[a]s#
ay     = [a]CE [a]Cle [a]tion [a]nge [a]stE [a]sty [a]stry #*[a]Cy# [a]ture b[a]con
ay     = c[a]nine b[a]gel [a]Cor# [a]Cour
o      = [ah]
a      = [a]

; B
       = m[b]# m[b]s# m[b]ed# m[b]ing# [b]t
b      = [bb] [b]

; C
k      = s[ch]o s[ch]e [ch]r #[ch]ord #[ch]orus #[ch]oir #a[ch]e #e[ch]o mo[ch]a or[ch]id an[ch]or
sh     = [ch] +[ci]a +[ci]ou +[ci]en o[ce]an
k s    = [cc]F
s      = [c]F
k      = [ck] [cc] [cq] [c]

; D
sh     = [dg]
d      = [dd] [d]

; E
uh     = #th[e]#
ay     = caf[e]# latt[e]# saut[e]# frapp[e]# gr[ea]t br[ea]k st[ea]k [eigh] th[ey] gr[ey] wh[ey]
ay     = pr[ey] #h[ey] ob[ey] r[ei]n v[ei]n v[ei]l r[eig]n fil[et] bouqu[et] ball[et]
ai     = [eye]
e r    = th[ere] wh[ere] th[eir] #b[ear]# #b[ear]s #w[ear] #p[ear]# #p[ear]s sw[ear] #h[er]it
er     = #w[ere]# [ear]th [ear]n [ear]l [ear]ch h[ear]d
o r    = h[ear]t
ee r   = [ear] [eer] #*[ere]#
y oo   = b[eau]t f[ew] p[ew]
oh     = [eau] #s[ew]
e      = h[ea]d br[ea]d d[ea]d spr[ea]d thr[ea]d r[ea]dy st[ea]d d[ea]th br[ea]th# [ea]lth
e      = [ea]ther h[ea]v sw[ea]t [ea]sure m[ea]nt
ee     = [ee] [ea] [ei] p[eo]p [ey]# [ey]s# #*[e]# #*[e]ven# recip[e] #b[e]ing
oo     = [ew] [eu]
e r    = [err]V #v[er]y m[er]it
er     = [er]
       = #ev[e]ry
i      = t[e]d# d[e]d# s[e]s# c[e]s# g[e]s# x[e]s# z[e]s# sh[e]s# ch[e]s#
uh     = +[e]l# +[e]ls# +[e]n# +[e]ns# +[e]nt# +[e]nce
       = +[e]# +[e]s# +[e]d# +[e]ly# +[e]ful +[e]less +[e]ment som[e] hom[e]C lif[e] tim[e] hors[e]
e      = [e]x [e]ver
ee     = #*[e]CE f[e]line p[e]on m[e]ow
i      = #b[e]CV #r[e]CV +[e]t# +[e]ts#
e      = [e]

; F
f      = [ff] [f]

; G
k      = #[gh] [gg] [gu]F [g]et [g]ive [g]irl [g]ift [g]ill [g]ig be[g]in to[g]eth ti[g]er [g]ear
k      = bur[g]er ba[g]el [g]ee cor[g]i
       = [gh] #[g]n [g]n#
sh     = [g]F
k      = [g]

; H
       = #[h]our #[h]onest #[h]onor #[h]onour #[h]eir
h      = [h]V
       = [h]

; I
ai     = #[i]# #[i]m# #[i]ve# [igh] #*[i]nd# #m[i]nd #f[i]nd #k[i]nd [i]ld [i]gn# #cl[i]mb #p[i]nt
ai     = #*[ie]# #*[ie]s# #*[ie]d# #*[i]# #fr[i]day #[i]ron #[is]l #*[i]o #*[i]a #*[i]et
ai     = #[i]ris #[i]vy #l[i]lac
i      = f[i]llet
y uh   = n[ie]l
e      = fr[ie]nd
i      = [i]x g[i]ve g[i]ving #l[i]ve# #l[i]ving r[i]ver l[i]ver +C[i]ve# +Ct[i]ce# #off[i]ce
ee r   = [ier]C
ee     = [i]er [ie] [i]# +[i]a +[i]o +[i]u mach[i]ne sard[i]ne p[i]zza p[i]ta
ai er  = [ire]
i r    = [irr]V [ir]V
er     = [ir]
ai     = [i]CE #*[i]Cle #*[i]Cent #t[i]ny #sp[i]cy #l[i]fe #t[i]me #t[i]tan #*[i]Cal#
i      = [i]

; J
sh     = [j]

; K
       = #[k]n
k      = [kk] [k]

; L
uh l   = C[le]# C[le]s# C[le]d#
l      = [ll] [l]

; M
m      = [mm] [mn]# [m]

; N
n sh   = a[ng]e i[ng]e# gi[ng]er spo[ng]e
n k    = [ng]le
n      = [ng] [nn] [n]

; O
w u    = #[o]ne# #[o]nes# #[o]nce any[o]ne every[o]ne some[o]ne
oo     = #t[o]# #d[o]# #wh[o]# #tw[o] int[o]# sh[oe] m[o]ve pr[o]ve #l[o]se #l[o]sing #y[ou]#
oo     = thr[ough] s[ou]p gr[ou]p y[ou]th #d[o]ing m[ou]sse b[ou]quet
u      = #[o]f# #l[o]ve gl[o]ve ab[o]ve #[o]ven c[o]ver sh[o]vel c[o]me c[o]ming s[o]me #d[o]ne
u      = #n[o]ne #s[o]n# #t[o]n# #w[o]n# m[o]ney h[o]ney [o]ther n[o]thing fr[o]m fr[o]nt m[o]nk
u      = m[o]nth w[o]nder c[o]lor c[o]lour d[oe]s bl[oo]d fl[oo]d t[ou]ch y[ou]ng [ou]ble c[ou]ple
u      = c[ou]ntry d[o]zen sp[o]nge #[o]nion
u f    = #r[ough] #t[ough] en[ough]
o f    = c[ough] tr[ough]
aw     = [ough]t br[oa]d
ow     = pl[ough] b[ough]
oh     = [ough] s[ou]l sh[ou]lder
uu     = [oul]d [oo]k g[oo]d w[oo]d h[oo]d st[oo]d f[oo]t w[oo]l w[oo]f w[o]lf w[o]man
aw r   = [oor] [oar] #f[our] #p[our] y[our] c[our] [ore]# [ore]s# [ore]d#
ow er  = #[our] #h[our] fl[our] #s[our]
er     = w[or]C [our] +C[or]# +C[or]s# +C[or]t#
aw r   = [orr] [or]
oo     = [oo]
oy     = [oi] [oy]
uh     = +[ou]s# +C[o]n# +C[o]ns# +C[o]m# +C[o]t# +i[o]n #t[o]day #t[o]geth #t[o]night #t[o]mor
ow     = [ou] #h[ow] #n[ow]# #c[ow] #w[ow] #b[ow]# #v[ow] ch[ow] br[ow] pl[ow] all[ow] me[ow]
ow     = d[ow]n t[ow]n cr[ow]n cl[ow]n g[ow]n fr[ow]n dr[ow]n p[ow] t[ow]e fl[ow]er sh[ow]er
ow     = cr[ow]d #[ow]l f[ow]l gr[ow]l tr[ow]el
oh     = d[o]nut c[o]coa ar[o]ma p[o]sy r[o]sy
o      = p[o]llen [o]x #g[o]ne #d[o]ll
oh     = [ow] [oa] [oe] [oh] [o]# [o]s# [o]CE [o]ld [o]lt #*[o]ll# #*[o]llE #*[o]lls [ol]k
oh     = m[o]st p[o]st h[o]st #b[o]th #[o]nly #d[o]nt #w[o]nt #c[o]mb [o]tion #[o]pen [o]ken
oh     = #*[o]Cle #h[o]ly #p[o]ny #h[o]me #g[o]ing #m[o]cha #[o]cean #m[o]ment #cl[o]the
o      = [o]

; P
f      = [ph]
       = #[p]s #[p]n
p      = [pp] [p]

; Q
k      = [que]# bou[qu]et
k w    = [qu]
k      = [q]

; R
r      = [rr] [rh] [r]

; S
sh     = [sh] +[ssi]on +[si]on #[s]ure #[s]ugar +[ss]ure +[s]ure
s      = [sc]F [ss] #[sw]ord an[sw]er [s]

; T
t      = #[th]yme #[th]ai
th     = [th]
sh     = [tch] +[ti]on +[ti]ous +[ti]al +[ti]en +[t]ure
       = s[t]le s[t]en# of[t]en
t      = [tt] [t]

; U
ai     = b[uy] g[uy]
oy     = b[uoy]
i      = b[ui]l b[u]sy b[u]si bisc[ui]t min[u]te
uu     = p[u]ll f[u]ll b[u]ll p[u]sh b[u]sh #p[u]t# #p[u]ts s[u]gar p[u]dd b[u]tch
uh     = +f[u]l +C[u]s# +C[u]m#
er     = +[ure]# +[ure]s# #s[ure]
y oo r = [ure]#
er     = [urr] [ur]
y oo   = #[u]se #[u]ni c[u]CE m[u]CE f[u]CE h[u]CE m[u]sic h[u]man f[u]ture c[ue] men[u]
oo     = [ue] [ui] [u]CE [u]# tr[u]th #t[u]na #t[u]lip #r[u]by
u      = [u]

; V
f      = [vv] [v]

; W
h      = #[wh]o# #[wh]ole #[wh]om #[wh]ose
       = #[w]r #t[w]o
w      = [wh] [w]

; X
s      = #[x]V
k s    = [xc]F [x]

; Y
y      = #[y]V
ai     = #*[y]# #*[ye] #*[y]ing [y]CE #*[y]Cle #*[y]s# #*[y]er if[y]# repl[y] den[y] jul[y] fl[y]
ee     = [y]# +[y]C
y      = [y]V
i      = [y]

; Z
t s    = pi[zz]a
s      = [zz] [z]
