// The rocks that a hole can pass through.

pub table Rock | label: Str {
  granite      | "Granite"
  gneiss       | "Gneiss"
  dolerite     | "Dolerite"
  quartzite    | "Quartzite"
  sandstone    | "Sandstone"
  shale        | "Shale"
  limestone    | "Limestone"
  conglomerate | "Conglomerate"
  basalt       | "Basalt"
  scoria       | "Scoria"
  tuff         | "Tuff"
  rhyolite     | "Rhyolite"
}

// The kinds of ground that village wells are drilled in.
pub table Ground | label: Str             | rocks: [Rock; 4] {
  basement       | "Crystalline basement" | [:granite, :gneiss, :dolerite, :quartzite]
  basin          | "Sedimentary basin"    | [:sandstone, :shale, :limestone, :conglomerate]
  volcanic       | "Volcanic highland"    | [:basalt, :scoria, :tuff, :rhyolite]
}
