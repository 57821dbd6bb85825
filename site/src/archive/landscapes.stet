// The rest of the archive: mountains, ice, wildlife and summer.
import ../rules/clips { Clip }
import ./paperwork {
  all_outlets, broadcast, deal, everywhere, guild_terms, in_house, layer, music_blanket, nordics,
  scandinavia,
}

pub const all: List<Clip> = [
  Clip {
    id: "abisko",
    title: "Northern lights over the lake",
    place: "Abisko, Sweden",
    year: 2023,
    length: 58,
    keywords: "aurora night winter mountains nature",
    layers: [
      layer(
        :footage,
        "Aurora time-lapse",
        [(0, 58)],
        [
          deal("AB-230", "Nils Rautio", everywhere, broadcast, "2023-03-01 2027-11-30"),
          deal("AB-231", "Lygte Stock", everywhere, all_outlets, "2027-10-01 2033-09-30"),
        ],
      ),
      layer(:music, "Solar Wind", [(34, 58)], []),
    ],
  },
  Clip {
    id: "geiranger",
    title: "A ferry between the cliffs",
    place: "Geiranger, Norway",
    year: 2014,
    length: 80,
    keywords: "fjord mountains summer ships nature",
    layers: [
      layer(:footage, "Down the fjord", [(0, 80)], in_house),
      layer(:voice, "Poem, read aloud", [(20, 52)], guild_terms),
      layer(:ambience, "Waterfalls", [(0, 80)], in_house),
    ],
  },
  Clip {
    id: "ilulissat",
    title: "Icebergs in the midnight sun",
    place: "Ilulissat, Greenland",
    year: 2018,
    length: 66,
    keywords: "fjord glacier climate arctic nature",
    layers: [
      layer(
        :footage,
        "Drifting ice",
        [(0, 66)],
        [deal("IL-180", "Siku Survey", everywhere, all_outlets, "2018-08-01 2038-07-31")],
      ),
      layer(
        :voice,
        "Glaciologist’s commentary",
        [(5, 30), (41, 62)],
        [
          deal(
            "IL-181",
            "Nivi Lyberth",
            [:greenland, :denmark],
            broadcast,
            "2018-08-01 2033-07-31",
          ),
        ],
      ),
      layer(:ambience, "Calving ice", [(0, 66)], in_house),
    ],
  },
  Clip {
    id: "husavik",
    title: "A humpback dives",
    place: "Húsavík, Iceland",
    year: 2020,
    length: 36,
    keywords: "whales wildlife sea mountains nature",
    layers: [
      layer(
        :footage,
        "Whale from the bow",
        [(0, 36)],
        [
          deal("HU-200", "Sporður Nature", nordics, broadcast, "2020-07-01 2027-12-23"),
          deal("HU-201", "Sporður Nature", nordics, broadcast, "2028-01-01 2032-12-31"),
        ],
      ),
      layer(:ambience, "Hydrophone", [(0, 36)], in_house),
    ],
  },
  Clip {
    id: "siljan",
    title: "Midsummer by the lake",
    place: "Dalarna, Sweden",
    year: 1987,
    length: 62,
    keywords: "folk dance forest boats tradition",
    layers: [
      layer(:footage, "Lakeside meadow", [(0, 62)], in_house),
      layer(:performance, "Village fiddlers", [(10, 48)], guild_terms),
      layer(:music, "Birch Leaf Polska", [(10, 62)], music_blanket),
      layer(
        :voice,
        "Presenter",
        [(0, 8)],
        [deal("SI-087", "Gun Hedlöf", scandinavia, [:tv], "1987-06-01 2037-05-31")],
      ),
    ],
  },
  Clip {
    id: "saimaa",
    title: "Home movie from the lakes",
    place: "Saimaa, Finland",
    year: 1964,
    length: 33,
    keywords: "forest sailing boats summer history black and white",
    layers: [layer(:footage, "Donated 8 mm reel", [(0, 33)], [])],
  },
]
