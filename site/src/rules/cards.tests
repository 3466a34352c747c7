fn label_after(label: Str) -> Text { next_label(Map.of([0], id => (CardId(id), Card { label }))) }

expect label_after("A009") == "A010" and label_after("é99") == "é100"
expect label_after("Drone") == "" and next_label(Map()) == "A001"
