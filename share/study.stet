// All that the team is working on.
import json { Json }
import ./matrix { Matrix }

pub data Study { matrix: Matrix = Matrix {} }

// Every member may see the whole study, so the page gets it as it's saved.
pub Study is Json
