// The three kinds of people in the realm.

pub table Estate | title: Str {
  farmers        | "Farmers"
  merchants      | "Merchants"
  soldiers       | "Soldiers"
}
