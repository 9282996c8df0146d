// The three kinds of people in the realm.

// `fooled_by` is the most grains by which a new penny can deceive them at first sight.
// `shrewdness` is the percentage of their error about a coin that they correct in a year.
pub table Estate | title: Str  | fooled_by: Size | shrewdness: Size {
  farmers        | "Farmers"   | 8               | 20
  merchants      | "Merchants" | 4               | 50
  soldiers       | "Soldiers"  | 6               | 30
}
