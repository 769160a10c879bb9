// The invented histories. Each is a record like any that can be pasted.

const santa_eulalia_text: Str = embed "samples/santa_eulalia.txt"
const tres_irmas_text: Str = embed "samples/tres_irmas.txt"
const engenho_velho_text: Str = embed "samples/engenho_velho.txt"
const agua_limpa_text: Str = embed "samples/agua_limpa.txt"

pub table Sample | label: Str              | summary: Str                                 | text: Str {
  santa_eulalia  | "Fazenda Santa Eulália" | "Coffee, a frost, and one sale too large"    | santa_eulalia_text
  tres_irmas     | "Sítio das Três Irmãs"  | "Split among cousins, and gathered again"    | tres_irmas_text
  engenho_velho  | "Engenho Velho do Una"  | "A double sale, a misspelled name, and more" | engenho_velho_text
  agua_limpa     | "Fazenda Água Limpa"    | "Debts that follow the land to its heirs"    | agua_limpa_text
}
