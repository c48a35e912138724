// The aphids' names, in the order in which they come. The class `dye-N` has each one's color.
const names: List<Text> = ["Pip", "Moss", "Fern", "Plum", "Tansy", "Sloe", "Briar", "Wren"]

pub fn name(index: Int) -> Text { names[index] }
