// The rocks that a hole can pass through.

pub table Rock | label: Str {
  granite      | "Granite"
  gneiss       | "Gneiss"
  dolerite     | "Dolerite"
  quartzite    | "Quartzite"
  sandstone    | "Sandstone"
  shale        | "Shale"
  limestone    | "Limestone"
  conglomerate | "Conglomerate"
  basalt       | "Basalt"
  scoria       | "Scoria"
  tuff         | "Tuff"
  rhyolite     | "Rhyolite"
}
