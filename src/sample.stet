// A study that a lead can load to try the app. The species and the debates are real, but the marks
// are only an illustration, and aren't taken from a published matrix.
import ../share/matrix { Cell, Mark, Matrix }
import ../share/newick
import ../share/study { Candidate, Study }
import ../share/visible

const species: List<Text> = [
  "Sinosauropteryx", "Beipiaosaurus", "Caudipteryx", "Epidexipteryx", "Microraptor", "Mei",
  "Anchiornis", "Jeholornis", "Confuciusornis",
]

// Each trait has a code for each species, in the order above.
const traits: List<(Text, Text)> = [
  ("Vaned wing feathers", "00101?111"),
  ("Asymmetric flight feathers", "00001?011"),
  ("Long feathers on the foot", "0?0?1?100"),
  ("Sickle claw on second toe", "000?11??0"),
  ("Arm nearly as long as leg", "0?0110111"),
  ("Short tail", "001100001"),
  ("Fused tail tip", "010?00001"),
  ("Bony breastbone", "0?1110011"),
  ("Backward-pointing pubis", "0?001??11"),
  ("Short, deep skull", "0011000?0"),
  ("Serrated teeth", "11001000?"),
  ("Groove along the lower jaw", "000001?00"),
]

const trees: List<(Text, Text)> = [
  (
    "Anchiornis as a troodontid",
    "(Sinosauropteryx, (Beipiaosaurus, ((Caudipteryx, Epidexipteryx), ((Microraptor, (Mei, Anchiornis)), (Jeholornis, Confuciusornis)))))",
  ),
  (
    "Anchiornis as an early bird",
    "(Sinosauropteryx, (Beipiaosaurus, ((Caudipteryx, Epidexipteryx), ((Microraptor, Mei), (Anchiornis, (Jeholornis, Confuciusornis))))))",
  ),
  (
    "Anchiornis branches off first",
    "(Sinosauropteryx, (Beipiaosaurus, ((Caudipteryx, Epidexipteryx), (Anchiornis, ((Microraptor, Mei), (Jeholornis, Confuciusornis))))))",
  ),
]

pub fn study() -> Study {
  var matrix = Matrix { species }
  for row in traits {
    (trait_name, codes) = row
    matrix.traits.push(trait_name)
    for i, name in species {
      mark = Mark.all.first_where(it => it.code[0] == codes[i]) else panic("that isn't a code")
      matrix.set(Cell { species: name, trait_name }, mark)
    }
  }

  if matrix.species.any(visible.is_reordered) or matrix.traits.any(visible.is_reordered) {
    panic("the sample's names are plain")
  }

  var sample = Study { matrix }
  for i, row in trees {
    (id, (name, text)) = ("sample-{i}", row)
    if sample.is_rivals_name(id, name) { panic("the sample's trees have different names") }
    if visible.is_reordered(name) { panic("the sample's names are plain") }
    tree = newick.read(text, species) catch _ { panic("the sample's trees are well formed") }
    sample.candidates.push(Candidate { id, name, tree })
  }

  sample
}
