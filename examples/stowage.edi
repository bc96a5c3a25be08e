UNA:+.? '
UNB+UNOA:2+SGSIN+LINES+270107:0900+B1'
UNH+V1+BAPLIE:D:95B:UN:SMDG22'
BGM++PLAN1+9'
TDT+20+012W+++CMA:172:20+++9000001:146:11:STRAITS STAR'
LOC+5+SGSIN:139:6'
FTX+AAI+++CALL LIM PHARMA ABOUT THE REEFER'
LOC+147+0100282::5'
FTX+AAA+++O?'NEIL?'S TEA?: GREEN ?+ BLACK'
MEA+VGM++KGM:18250'
EQD+CN+MSKU1234565+22G1+++5'
NAD+CA+MSK:172:20'
LOC+147+0140284::5'
FTX+AAA+++VACCINES'
MEA+VGM++KGM:21400'
EQD+CN+CMAU7654327+45R1+++5'
NAD+CZ+LIM PHARMA'
NAD+CA+CMA:172:20'
LOC+147+0180186::5'
FTX+AAA+++MACHINE PARTS'
MEA+WT++TNE:9.5'
EQD+CN+TGHU1111119+42G1+++5'
CNT+16:3'
CNT+7:49150:KGM'
UNT+23+V1'
UNZ+1+B1'
