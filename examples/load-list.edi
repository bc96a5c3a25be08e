UNB+UNOA:2+SGSIN+LINES+270107:0900+B2'
UNG+COPRAR+SGSIN+LINES+270107:0900+G1'
UNH+V1+COPRAR:D:95B:UN'
BGM+45+LOAD1+9'
TDT+20+012W+1++CMA:172:20+++9000001:146:11:STRAITS STAR'
EQD+CN+CMAU7654327+45R1:102:5++2+5'
FTX+AAA+++VACCINES'
NAD+CF+CMA:160:20'
CNT+16:1'
UNT+8+V1'
UNH+V2+COPRAR:D:95B:UN'
BGM+45+LOAD2+9'
TDT+20+044E+1++MSK:172:20+++9000002:146:11:KEPPEL DAWN'
EQD+CN+CMAU2222228+22G1:102:5++2+5'
FTX+AAA+++WINE'
NAD+CF+CMA:160:20'
EQD+CN+MSKU1234565+22G1:102:5++2+5'
FTX+AAA+++TEA'
NAD+CF+MSK:160:20'
CNT+16:2'
UNT+11+V2'
UNE+2+G1'
UNZ+1+B2'
