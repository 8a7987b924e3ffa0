// A study that a lead can load to try the app. The species and the debates are real, but the marks
// are only an illustration, and aren't taken from a published matrix.
import ../share/matrix { Cell, Mark, Matrix }
import ../share/study { WrittenTree }

const species: List<Text> = [
  "Sinosauropteryx", "Beipiaosaurus", "Caudipteryx", "Epidexipteryx", "Microraptor", "Mei",
  "Anchiornis", "Jeholornis", "Confuciusornis",
]

// Each trait has a code for each species, in the order above.
const traits: List<(Text, Text)> = [
  ("Vaned wing feathers", "00101?111"),
  ("Asymmetric flight feathers", "00001?011"),
  ("Long feathers on the foot", "0?0?1?100"),
  ("Sickle claw on second toe", "000?11??0"),
  ("Arm nearly as long as leg", "0?0110111"),
  ("Short tail", "001100001"),
  ("Fused tail tip", "010?00001"),
  ("Bony breastbone", "0?1110011"),
  ("Backward-pointing pubis", "0?001??11"),
  ("Short, deep skull", "0011000?0"),
  ("Serrated teeth", "11001000?"),
  ("Groove along the lower jaw", "000001?00"),
]

pub const trees: List<WrittenTree> = [
  WrittenTree {
    name: "Anchiornis as a troodontid",
    pairs: "(Sinosauropteryx, (Beipiaosaurus, ((Caudipteryx, Epidexipteryx), ((Microraptor, (Mei, Anchiornis)), (Jeholornis, Confuciusornis)))))",
  },
  WrittenTree {
    name: "Anchiornis as an early bird",
    pairs: "(Sinosauropteryx, (Beipiaosaurus, ((Caudipteryx, Epidexipteryx), ((Microraptor, Mei), (Anchiornis, (Jeholornis, Confuciusornis))))))",
  },
  WrittenTree {
    name: "Anchiornis branches off first",
    pairs: "(Sinosauropteryx, (Beipiaosaurus, ((Caudipteryx, Epidexipteryx), (Anchiornis, ((Microraptor, Mei), (Jeholornis, Confuciusornis))))))",
  },
]

pub fn matrix() -> Matrix {
  var table = Matrix { species }
  for row in traits {
    (trait_name, codes) = row
    table.traits.push(trait_name)
    for i, name in species {
      mark = Mark.all.first_where(it => it.code[0] == codes[i]) else panic("that isn't a code")
      table.set(Cell { species: name, trait_name }, mark)
    }
  }

  table
}
