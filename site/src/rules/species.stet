// The fungi that grow in the lawn. Colonies of one species are kin, and all others are strangers.
pub table Species | label: Str {
  champignon      | "Champignon"
  waxcap          | "Waxcap"
  blewit          | "Blewit"
  parasol         | "Parasol"
}
