import ./aphid { Aphid }

// The aphids' names, in the order in which they come. The class `dye-N` has each one's color.
const names: List<Text> = ["Pip", "Moss", "Fern", "Plum", "Tansy", "Sloe", "Briar", "Wren"]

pub fn name(index: Int) -> Text { names[index] }

// The aphids' indexes, in the order in which the ant meets them.
pub fn in_walking_order(aphids: [Aphid]) -> List<Int> {
  List.filled_by(aphids.size, index => Int(index)).sorted_by(index => aphids[index].place)
}
