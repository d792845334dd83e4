fn entry(name: Str, size: Str, outline: Str = "M0 0h2v1z") -> Entry {
  Entry { name, size, outline, color: none }
}

fn parse_entries(entries: [Entry]) -> Exhibit {
  Exhibit.parse(json.encode(Listing { objects: entries }))
}

test "objects are put in order of size, whatever their units, and ties keep their order" {
  exhibit = parse_entries([
    entry("Ship", "0.2 km"),
    entry("Tuna", "0.7 m"),
    entry("Cell", "900 µm"),
    entry("Cod", "70 cm"),
    entry("Ray", "700 mm wide"),
  ])
  expect exhibit.objects.map(object => object.name) == ["Cell", "Tuna", "Cod", "Ray", "Ship"]
}

test "a tie keeps its order when one of the sizes is in au" {
  exhibit = parse_entries([entry("Orbit", "1047185094.9 km"), entry("Disk", "7 au")])
  expect exhibit.objects.map(object => object.name) == ["Orbit", "Disk"]
}

test "every field is read" {
  exhibit = Exhibit.parse("""
    \{"title": "Sea", "objects": [\{"name": " Krill ", "size": "6 cm", "color": "#ff8000",
      "caption": "Small,\\n but  many.", "outline": "M0 0q1 1 4 0a1 1 0 0 1 0 1z"}]}
    """)
  krill = exhibit.objects[0]
  expect (exhibit.title, krill.name, krill.caption) == ("Sea", "Krill", "Small, but many.")
  expect krill.size.meters == 0.06 and krill.color == colors.rgb(255, 128, 0)
}

test "a mistake names its object" {
  expect parse_entries([]) fails ExhibitError { message: "there are no objects" }
  expect parse_entries([entry(" ", "1 m")]) fails ExhibitError { message: "object 1 has no name" }
  expect parse_entries([entry("Cod", "1 m"), entry("cod", "2 m")]) fails ExhibitError {
    message: "cod: it's listed twice",
  }

  expect parse_entries([entry("Cod", "0 m")]) fails ExhibitError {
    message: "Cod: a size has to be from 1e-50 m to 1e50 m",
  }

  expect parse_entries([entry("Cod", "1 m", "M0 0 L1")]) fails ExhibitError {
    message: "Cod: expected a number at character 8 of the outline",
  }

  expect parse_entries([entry("Cod", "1 m", "M0 0 h5")]) fails ExhibitError {
    message: "Cod: an outline has to be at least 1e-9 wide and high",
  }

  expect parse_entries([
    Entry { ..entry("Cod", "1 m"), color: colors.parse("#ffffff00") },
  ]) fails ExhibitError { message: "Cod: a color can't be transparent" }
}
