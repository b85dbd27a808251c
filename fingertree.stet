// A persistent sequence that caches a summary of every subtree.

pub module

import ./tree/measures

pub trait Measure = measures.Measure
