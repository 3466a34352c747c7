import ../sample/sample { sample_film }

test "each reshoot is a row" {
  rows = csv.rows(reshoot_csv(sample_film()), ',').map(row => row.join("|"))
  expect rows == [
    "Scene|Heading|First line|Last line|Cast|Setups to repeat|Why|Dialogue",
    "12|INT. FERRY WHEELHOUSE - NIGHT|4|5|MARA, TEO|12A, 12B, 12C|"
      + "Boom visible in 12A-1; Fluffed line in 12B-1; Soft focus in 12C-1|"
      + "MARA: On a clear night.\nTEO: Then what's that?",
    "14|EXT. CAR DECK - DAWN|5|6|TEO, MARA|14A|Bad light in 14A-1|"
      + "TEO: I'll put it down as fog.\nMARA: Everybody does.",
  ]
}
