{
  "groups": [
    {
      "name": "batch",
      "opens": "UNB",
      "recipient": "UNB+++{recipient}",
      "closes": "UNZ+{children}+*",
      "reference": { "opens": "UNB+++++{reference}", "closes": "UNZ++{reference}" }
    },
    {
      "name": "functional group",
      "opens": "UNG",
      "recipient": "UNG+++{recipient}",
      "closes": "UNE+{children}+*",
      "reference": { "opens": "UNG+++++{reference}", "closes": "UNE++{reference}" }
    },
    {
      "name": "voyage",
      "opens": "UNH",
      "header": ["BGM", "DTM", "TDT", "LOC+9", "LOC+11", "RFF+VON", "NAD+CA"],
      "omit_from_header": ["FTX", "NAD", "CTA", "COM", "RFF", "LOC"],
      "totals": ["CNT+16:{containers}"],
      "omit_from_totals": ["CNT"],
      "closes": "UNT+{segments}+*",
      "reference": { "opens": "UNH+{reference}", "closes": "UNT++{reference}" }
    }
  ],
  "container": {
    "opens": "EQD",
    "holds": ["RFF", "EQN", "TMD", "DTM", "LOC", "MEA", "DIM", "TMP", "RNG", "SEL", "FTX", "DGS", "EQA", "TDT", "NAD"],
    "once": ["LOC+11", "LOC+147"],
    "labels": ["LOC+147+{label}", "EQD+CN+{label}"],
    "owner": ["NAD+CF+{line}"],
    "after_owner": ["NAD"]
  }
}
