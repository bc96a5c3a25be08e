{
  "groups": [
    {
      "name": "batch",
      "opens": "UNB",
      "recipient": "UNB+++{recipient}",
      "closes": "UNZ+{children}+*",
      "reference": { "opens": "UNB+++++{reference}", "closes": "UNZ++{reference}" }
    },
    {
      "name": "voyage",
      "opens": "UNH",
      "header": ["BGM", "DTM", "TDT", "LOC+5", "LOC+61", "RFF+VON"],
      "omit_from_header": ["FTX", "NAD", "CTA", "COM", "RFF", "LOC"],
      "totals": ["CNT+16:{containers}", "CNT+7:{weight}:{unit}"],
      "omit_from_totals": ["CNT"],
      "closes": "UNT+{segments}+*",
      "reference": { "opens": "UNH+{reference}", "closes": "UNT++{reference}" }
    }
  ],
  "container": {
    "opens": "LOC+147",
    "holds": ["GID", "GDS", "FTX", "MEA", "DIM", "TMP", "RNG", "LOC", "RFF", "EQD", "EQA", "NAD", "DGS"],
    "once": ["EQD"],
    "labels": ["LOC+147+{label}", "EQD+CN+{label}"],
    "owner": ["NAD+CA+{line}"],
    "after_owner": ["NAD", "EQD", "EQA", "DGS", "FTX+AAC", "FTX+AAD"],
    "weight": ["MEA+VGM++{unit}:{weight}", "MEA+WT++{unit}:{weight}"],
    "units": { "KGM": 1, "TNE": 1000, "LBR": 0.45359237 },
    "slot": { "position": "LOC+147+{position}", "keeps": ["LOC+147+*::*", "EQD+CN++*"] }
  }
}
