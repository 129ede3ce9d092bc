// What the worker and the resolver say to each other, as a line of JSON each way. The resolver
// never learns whose address it is.
import json { Json }
import ./report { Area }

pub data Question is Json { address: Text }

// The address is repeated, so that an answer can't be taken for another question's. `areas` is
// empty if the address is unknown.
pub data Answer is Json { address: Text, areas: Area }
