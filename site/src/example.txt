000001H20261201WESTMARCH SAVINGS BANK      00417                            
000002A0004417820ADEYEMI, FUNMILAYO      140387GBP000000000184230+          
000003T0004417820202611020000000462NPOSGREENGROCER ON MILL LANE009375837    
000004T0004417820202611030000005550}STORENT, QUAYSIDE LETTINGS 012175295    
000005T0004417820202611050000000631MDDBCITY WATER BOARD        056978002    
000006T0004417820202611110000000450}ATMCASH, STATION ROAD      075893911    
000007T0004417820202611130000004622FTRFTRANSFER FROM SAVINGS   029962627    
000008T0004417820202611180000000082EINTINTEREST                084212662    
000009T0004417820202611210000000338PPOSPAGE AND SPINE BOOKS    008302984    
000010A0000930251HARBOUR LIGHTS CAFE LTD 290601GBP000000002291575+          
000011T0000930251202611020000000077EINTINTEREST                076665756    
000012T0000930251202611050000017849HSALMONTHLY SALARY          049982353    
000013T0000930251202611080000004277{TRFTRANSFER FROM SAVINGS   073517018    
000014T0000930251202611310000000171MPOSGREENGROCER ON MILL LANE075748231    
000015T0000930251202611130000002581BCHQCHEQUE PAID IN          083082062    
000016T0000930251202611180000000050}FEEOVERDRAFT FEE           066627626    
000017T0000930251202611190000001474PDDBNORTHERN GAS AND POWER  071366284    
000018T0000930251202611270000000275JPOSPAGE AND SPINE BOOKS    042164120    
000019T0000930251202611300000000561MDDBCITY WATER BOARD        078592783    
000020A0071200648MÜLLER, JÜRGEN          231194GBP000000000031840-          
000021T0071200648202611060000001100}ATMCASH, STATION ROAD      038646353    
000022T0071200648202611080000000179RPOSGREENGROCER ON MILL LANE015846521    
000023T0071200648202611100000008510{CHQCHEQUE PAID IN          056119496    
000024T0071200648202611120000000167NPOSPAGE AND SPINE BOOKS    045909954    
000025T0071200648202611150000015968CSALMONTHLY SALARY          065627517    
000026T0071200648202611300000007900}STORENT, QUAYSIDE LETTINGS 005262309    
000027A0000005519O'CONNELL, SIOBHAN      170876GBP000000000090412+          
000028T0000005519202611030000008600}STORENT, QUAYSIDE LETTINGS 093555403    
000029T0000005519202611110000000150}FEEOVERDRAFT FEE           008724150    
000030T0000005519202611180000000124QPOSPAGE AND SPINE BOOKS    098134545    
000031T0000005519202611190000012O94ETRFTRANSFER FROM SAVINGS   041554799    
000032T0000005519202611220000000710JDDBCITY WATER BOARD        077570630    
000033T0000005519202611250000000087GINTINTEREST                059812892    
000034T0000005519202611280000022921{SALMONTHLY SALARY          096184155    
000035A0028860173NORTHGATE PENSION FUND  300569GBP098765432109876+          
000036T0028860173202611010000000100}FEEOVERDRAFT FEE           052472381    
000037T0028860173202611060000000526PPOSGREENGROCER ON MILL LANE010815440    
000038T0028860173202611120000000168JPOSPAGE AND SPINE BOOKS    060288913    
000039T0028860173202611130000000509}DDBCITY WATER BOARD        073744577    
000040T0028860173202611150000000815KDDBNORTHERN GAS AND POWER  018377916    
000041T0028860173202611220000030571GSALMONTHLY SALARY          073849219    
000042T0028860173202611270000000046EINTINTEREST                094810962    
000043T0028860173202611290000007243CCHQCHEQUE PAID IN          048153451    
000044A0013370904TANAKA, HARUKI          210215GBP000000000005066+          
000045T0013370904202611030000021775DSALMONTHLY SALARY          037840102    
000046T0013370904202611050000000400}ATMCASH, STATION ROAD      019552355    
000047T0013370904202611060000000100}FEEOVERDRAFT FEE           071751585    
000048T0013370904202611080000000482MDDBCITY WATER BOARD        081847640    
000049T0013370904202611130000010423ATRFTRANSFER FROM SAVINGS   042763336    
000050T0013370904202611220000003444HCHQCHEQUE PAID IN          092676490    
000051T0013370904202611290000000542KPOSGREENGROCER ON MILL LANE082891896    
000052Z0000520012345678901234567891                                         
