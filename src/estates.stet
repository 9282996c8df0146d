// The three kinds of people in the realm.

// `fooled_by` is the most grains by which a new penny can deceive them at first sight.
// `shrewdness` is the percentage of their error about a coin that they correct in a year.
// `thrift` is the percentage of their good coins that they bury in a year when bad ones are about.
pub table Estate | title: Str  | fooled_by: Size | shrewdness: Size | thrift: Size {
  farmers        | "Farmers"   | 8               | 20               | 35
  merchants      | "Merchants" | 4               | 50               | 25
  soldiers       | "Soldiers"  | 6               | 30               | 15
}
