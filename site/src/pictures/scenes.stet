// The archive has no real video, so each clip is drawn from a shore, a light and a subject.

pub type Shore = wharf | cranes | town | lighthouse | cliffs | forest
pub type Light = dawn | day | dusk | night | aurora | winter | fog | storm | old_film
pub type Subject = trawler | ferry | freighter | sailboats | iceberg | whale | nothing

pub table scene_of(clip_id: Str) -> (Shore, Light, Subject) {
  "bergen"     => (:wharf, :dawn, :trawler)
  "gothenburg" => (:cranes, :night, :freighter)
  "torshavn"   => (:lighthouse, :fog, :ferry)
  "helsinki"   => (:town, :winter, :ferry)
  "alesund"    => (:wharf, :old_film, :trawler)
  "copenhagen" => (:wharf, :dusk, :sailboats)
  "stockholm"  => (:town, :day, :sailboats)
  "reykjavik"  => (:lighthouse, :storm, :trawler)
  "oslo"       => (:town, :dawn, :ferry)
  "aarhus"     => (:cranes, :day, :freighter)
  "tromso"     => (:wharf, :aurora, :nothing)
  "skagen"     => (:lighthouse, :dusk, :trawler)
  "abisko"     => (:forest, :aurora, :nothing)
  "geiranger"  => (:cliffs, :day, :ferry)
  "ilulissat"  => (:cliffs, :dawn, :iceberg)
  "husavik"    => (:cliffs, :winter, :whale)
  "siljan"     => (:forest, :dusk, :sailboats)
  "saimaa"     => (:forest, :old_film, :sailboats)
  else         => (:forest, :day, :nothing)
}
