// The marks and the tree that tests try on the sample, whose trees score 20, 22 and 21.
import ../../share/examples { cell }
import ../../share/matrix { Mark }
import ../../share/review { Change }
import ../../share/study { WrittenTree }

// This scores 21.
pub const mei_first = WrittenTree {
  name: "Mei first",
  pairs: "(Sinosauropteryx, (Beipiaosaurus, ((Caudipteryx, Epidexipteryx), (Mei, ((Microraptor, Anchiornis), (Jeholornis, Confuciusornis))))))",
}

// This leaves 20, 21 and 20, so the third tree comes to share the lead.
pub fn foot() -> Change {
  Change { cell: cell("Anchiornis", "Long feathers on the foot"), from: :present, to: :absent }
}

pub fn claw() -> Change {
  Change { cell: cell("Anchiornis", "Sickle claw on second toe"), from: :unknown, to: :present }
}

pub fn groove() -> Change {
  Change { ..claw(), cell: cell("Anchiornis", "Groove along the lower jaw") }
}

// These two cancel out.
pub fn the_pair() -> List<Change> { [foot(), claw()] }

pub fn meis_foot(to: Mark) -> Change {
  Change { cell: cell("Mei", "Long feathers on the foot"), from: :unknown, to }
}

pub fn tail() -> Change {
  Change { cell: cell("Anchiornis", "Short tail"), from: :absent, to: :present }
}

pub fn forget_tail() -> Change { Change { ..tail(), from: :present, to: :unknown } }

pub fn anns_marks() -> List<Change> { [claw(), tail()] }
