// Why a change to a film is refused, and what the page then says.
pub table Refusal          | message: Str {
  blank_card_label         | "Give the card a label."
  blank_drive_label        | "Give the drive a label."
  card_label_used_by_card  | "Another card has that label."
  drive_label_used_by_card | "A card already has that label."
  any_label_used_by_drive  | "A drive already has that label."
  card_in_use              | "Move this card's takes to another card first."
  drive_in_use             | "Remove the copies that this drive holds first."
  unknown_card             | "Choose the card that holds this take."
  card_wiped               | "That card is wiped. Choose another, or add one first."
  blank_setup              | "Enter the setup, such as 12A."
  unknown_drive            | "Choose the drive that the card was copied to."
  drive_lost               | "That drive is lost."
  nothing_to_copy          | "There's nothing to add. This card has no readable take that isn't already there."
  slate_in_use             | "That take is already logged on this card."
}
