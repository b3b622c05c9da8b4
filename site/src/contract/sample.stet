// The contract that the page opens with, which has one of each thing that it can find.
pub const text: Str = embed "sample.txt"
