// The messages and the layout that several of the command's tests use.
import ../helpers { changed }

pub const unb = "UNB+UNOA:2+SGSIN+LINES+270107:0900+B1'"
pub const tea_box = "LOC+147+0100282::5'MEA+VGM++KGM:18250'EQD+CN+MSKU1234565+22G1'NAD+CA+MSK'"
pub const their_box = "LOC+147+2'MEA+WT++KGM:500'EQD+CN+CMAU2+22G1'NAD+CA+CMA'"

pub fn our_box(weight: Str) -> Text { "LOC+147+1'MEA+WT++{weight}'EQD+CN+MSKU1+22G1'NAD+CA+MSK'" }

const small_file = """
  \{
    "groups": [
      \{ "name": "batch", "opens": "UNB", "closes": "UNZ+\{children}+*" },
      \{
        "name": "voyage", "opens": "UNH",
        "totals": ["CNT+7:\{weight}:KGM"], "closes": "UNT+\{segments}+*"
      }
    ],
    "container": \{
      "opens": "LOC+147", "holds": ["FTX", "MEA", "EQD", "NAD", "DGS"], "once": ["EQD"],
      "weight": ["MEA+WT++\{unit}:\{weight}"], "units": \{ "KGM": 1, "TNE": 1000 },
      "owner": ["NAD+CA+\{line}"]
    }
  }
  """

// A layout with no slots, references or after_owner, after each of the replacements.
pub fn small_json(changes: [(Str, Str)] = []) -> Text { changed(small_file, changes) }
