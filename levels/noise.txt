# Random noise in six colors. Proving its par takes about two million states.
acfcbedfeeeaccdebabeebdfcc
dddbdcddfffcbedfefdbcecbaf
eabbafabaafcbedbaefcceceda
cabdccefefabffbdaeeccadaaa
badebbdaaeadeaccfafdfbecca
defcaacbadfcdcefdfbedfeece
daffcffbadeebfcedadbadffcc
ffeffcfdabebaebedbfcbbadfe
fdeacdffbdbeaeefffccfcdabe
bfadeadbacddffcadfbbedffef
ffffeadccabdabfdcecbbabbcb
bacebaceafdadceefdddadbfbc
fabbafddaeaaeebaadafedffab
bbdbcecdbbfebdfafebefafbad
bccedfdafacfebbdcebddcbfbf
bcecacefddaebdfcdbcbfcfdbc
bfdddcbeaeadecedffaabbecae
ffccecaacfdebcffefedbbaffa
aebcebbfeeaedbbcedefdbbfbe
dbccaedaecbdefeccebfdeefdf
cebfdfdcdfcfedaccbcedbacdf
cfafbecdfcbbcbefbbceadfbed
fbbafbeaaedddfbeecaedbdadb
ecfbbacefcdbacfebdffabaacf
cfebfcbbfcdcefbdfcfaebeacb
ddbaecbbbfbadafaadbceecddd
