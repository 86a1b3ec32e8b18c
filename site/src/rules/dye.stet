// The colours, all of which can be found in a kitchen.
import json { Json }

pub table Dye | label: Str   | color: Literal {
  sobolo      | "Sobolo"     | "#b0174f"
  pepper      | "Pepper"     | "#de3421"
  palm_oil    | "Palm oil"   | "#f07818"
  turmeric    | "Turmeric"   | "#f2b411"
  kontomire   | "Kontomire"  | "#1f7a4a"
  pea_flower  | "Pea flower" | "#2458b3"
  purple_yam  | "Purple yam" | "#7d4bb0"
  shito       | "Shito"      | "#3a2018"
}

Dye is Json

// Water leaves no mark, but is shown in this colour.
pub const water_color: Literal = "#9fd3e6"
