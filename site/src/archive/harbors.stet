// The archive's harbor footage.
import ../rules/clips { Clip }
import ./paperwork {
  all_outlets, broadcast, deal, everywhere, guild_terms, in_house, layer, music_blanket, nordics,
  scandinavia,
}

// A producer may search in any of the house's languages.
const harbor = "harbors harbours ports havn hamn satama höfn"

pub const all: List<Clip> = [
  Clip {
    id: "bergen",
    title: "Morning at the old wharf",
    place: "Bergen, Norway",
    year: 2019,
    length: 64,
    keywords: "{harbor} fishing boats market sunrise",
    layers: [
      layer(:footage, "Wharf from the water", [(0, 64)], in_house),
      layer(:performance, "Singing fishmonger", [(46, 54)], []),
      layer(
        :music,
        "Herring Waltz",
        [(0, 14)],
        [deal("BG-112", "Måke Records", nordics, [:tv], "2019-05-01 2034-04-30")],
      ),
      layer(:ambience, "Gulls and engines", [(0, 64)], in_house),
    ],
  },
  Clip {
    id: "gothenburg",
    title: "Night shift at the container port",
    place: "Gothenburg, Sweden",
    year: 2022,
    length: 48,
    keywords: "{harbor} cargo ships cranes industry",
    layers: [
      layer(
        :footage,
        "Cranes at work",
        [(0, 48)],
        [
          deal("GB-201", "Kajkant Film", scandinavia, all_outlets, "2022-09-01 2032-08-31"),
          deal("GB-202", "Boreal Sales", [:finland, :iceland], [:tv], "2026-01-01 2029-12-31"),
          deal(
            "GB-203",
            "Boreal Sales",
            [:finland, :iceland],
            [:streaming],
            "2026-01-01 2027-10-15",
          ),
          deal(
            "GB-204",
            "Kajkant Film",
            [:finland, :iceland],
            [:streaming],
            "2027-10-16 2029-12-31",
          ),
        ],
      ),
      layer(:artwork, "Painted silo", [(40, 48)], []),
      layer(:music, "Steel Lullaby", [(6, 48)], music_blanket),
      layer(
        :voice,
        "Narrator",
        [(0, 12)],
        [deal("GB-205", "Ebba Sjölund", nordics, broadcast, "2022-09-01 2027-08-31")],
      ),
    ],
  },
  Clip {
    id: "torshavn",
    title: "The ferry comes home",
    place: "Tórshavn, Faroe Islands",
    year: 1996,
    length: 55,
    keywords: "{harbor} ships fog chain dance",
    layers: [
      layer(:footage, "Ferry at the breakwater", [(0, 20)], in_house),
      layer(:footage, "Welcome on the quay", [(26, 55)], in_house),
      layer(
        :performance,
        "Chain dancers",
        [(36, 55)],
        [
          deal(
            "TH-031",
            "Bryggju Dancers",
            [:faroes, :denmark],
            broadcast,
            "1996-07-01 2046-06-30",
          ),
        ],
      ),
      layer(:music, "Ballad of the Crossing", [(8, 55)], music_blanket),
    ],
  },
  Clip {
    id: "helsinki",
    title: "First ship through the ice",
    place: "Helsinki, Finland",
    year: 2011,
    length: 72,
    keywords: "{harbor} winter snow ferry ships",
    layers: [
      layer(:footage, "Frozen south harbor", [(0, 72)], in_house),
      layer(
        :performance,
        "Dockside accordionist",
        [(50, 64)],
        [deal("HE-410", "Aino Rautavirta", [:finland], broadcast, "2011-02-01 2036-01-31")],
      ),
      layer(
        :music,
        "Pack Ice Suite",
        [(9, 72)],
        [
          deal("HE-411", "Routa Music", nordics, [:tv], "2011-02-01 2031-01-31"),
          deal("HE-412", "Routa Music", [:finland, :sweden], [:streaming], "2020-01-01 2031-01-31"),
        ],
      ),
      layer(:ambience, "Cracking ice", [(0, 72)], in_house),
    ],
  },
  Clip {
    id: "alesund",
    title: "The herring fleet sails",
    place: "Ålesund, Norway",
    year: 1958,
    length: 44,
    keywords: "{harbor} fishing boats newsreel history black and white",
    layers: [
      layer(
        :footage,
        "Weekly newsreel no. 6",
        [(0, 44)],
        [deal("AL-058", "Coastal Film Trust", everywhere, all_outlets, "2015-01-01 2039-12-31")],
      ),
      layer(:music, "Newsreel March", [(0, 44)], music_blanket),
      layer(:voice, "Unnamed announcer", [(0, 18), (26, 44)], []),
    ],
  },
  Clip {
    id: "copenhagen",
    title: "Sails in the canal at dusk",
    place: "Copenhagen, Denmark",
    year: 2021,
    length: 40,
    keywords: "{harbor} sailing boats sunset summer",
    layers: [
      layer(
        :footage,
        "Canal tracking shot",
        [(0, 40)],
        [
          deal("CP-301", "Signe Vestergård", everywhere, [:tv], "2021-09-01 2031-08-31"),
          deal("CP-302", "Signe Vestergård", everywhere, [:streaming], "2021-09-01 2027-08-31"),
          deal("CP-303", "Lygte Stock", everywhere, [:streaming], "2027-09-02 2031-08-31"),
        ],
      ),
      layer(:ambience, "Café chatter", [(0, 40)], in_house),
    ],
  },
  Clip {
    id: "stockholm",
    title: "Regatta past the old town",
    place: "Stockholm, Sweden",
    year: 2023,
    length: 46,
    keywords: "{harbor} sailing boats race summer",
    layers: [
      layer(:footage, "Quayside camera", [(0, 14), (34, 46)], in_house),
      layer(
        :footage,
        "Chase boat camera",
        [(14, 34)],
        [deal("ST-520", "Kölvatten Media", nordics, broadcast, "2023-03-01 2028-02-28")],
      ),
      layer(:voice, "Race commentator", [(3, 42)], guild_terms),
      layer(:ambience, "Wind and winches", [(0, 46)], in_house),
    ],
  },
  Clip {
    id: "reykjavik",
    title: "Trawlers run from the storm",
    place: "Reykjavík, Iceland",
    year: 2016,
    length: 52,
    keywords: "{harbor} fishing boats weather lighthouse",
    layers: [
      layer(:footage, "Harbor mouth", [(0, 11)], in_house),
      layer(
        :footage,
        "Long lens on the swell",
        [(11, 52)],
        [
          deal("RV-160", "Brimalda Pictures", scandinavia, all_outlets, "2016-11-01 2031-10-31"),
          deal(
            "RV-161",
            "Brimalda Pictures",
            [:finland, :estonia],
            broadcast,
            "2020-01-01 2031-10-31",
          ),
        ],
      ),
      layer(:ambience, "Gale and rigging", [(0, 52)], in_house),
    ],
  },
  Clip {
    id: "oslo",
    title: "A fiddler on the pier",
    place: "Oslo, Norway",
    year: 2008,
    length: 38,
    keywords: "{harbor} ferry busker summer",
    layers: [
      layer(:footage, "Pier and ferries", [(0, 38)], in_house),
      layer(:performance, "Street fiddler", [(8, 26)], []),
      layer(:music, "Ferryman’s Reel", [(4, 32)], music_blanket),
      layer(:ambience, "Footsteps and horns", [(0, 38)], in_house),
    ],
  },
  Clip {
    id: "aarhus",
    title: "The painted docks",
    place: "Aarhus, Denmark",
    year: 2017,
    length: 42,
    keywords: "{harbor} cargo ships cranes street art",
    layers: [
      layer(:footage, "Along the docks", [(0, 42)], in_house),
      layer(
        :artwork,
        "Sun Fish mural",
        [(12, 29)],
        [
          deal("AA-170", "Mads Tofteby", everywhere, [:tv], "2017-01-01 2036-12-31"),
          deal("AA-171", "Mads Tofteby", everywhere, [:streaming], "2027-06-01 2036-12-31"),
        ],
      ),
      layer(
        :music,
        "Concrete Summer",
        [(6, 36)],
        [deal("AA-172", "Mole Seven", nordics, [:tv, :cinema], "2017-01-01 2031-12-31")],
      ),
    ],
  },
  Clip {
    id: "tromso",
    title: "Polar night concert on the quay",
    place: "Tromsø, Norway",
    year: 2024,
    length: 60,
    keywords: "{harbor} winter festival northern lights aurora",
    layers: [
      layer(
        :footage,
        "Festival’s own feed",
        [(0, 60)],
        [deal("TR-240", "Mørketid Festival", scandinavia, broadcast, "2024-01-15 2029-01-14")],
      ),
      layer(:artwork, "Stage backdrop", [(18, 44)], []),
      layer(
        :performance,
        "The band Blåtime",
        [(6, 56)],
        [deal("TR-241", "Blåtime", [:norway], broadcast, "2024-01-15 2029-01-14")],
      ),
      layer(
        :music,
        "No Sun Till January",
        [(0, 60)],
        [deal("TR-242", "Måke Records", nordics, broadcast, "2024-01-15 2027-01-14")],
      ),
    ],
  },
  Clip {
    id: "skagen",
    title: "Last light on the breakwater",
    place: "Skagen, Denmark",
    year: 2020,
    length: 14,
    keywords: "{harbor} lighthouse sunset boats",
    layers: [
      layer(:footage, "Lighthouse, locked off", [(0, 14)], in_house),
      layer(:ambience, "Surf", [(0, 14)], in_house),
    ],
  },
]
