// Why a call was refused. A call that's refused changes nothing.
pub type Refusal = out_of_reach | no_such_field | foreign_root

pub Refusal is Shown {
  fn text(self) -> Text {
    match self {
      :out_of_reach => "the reference is another task's, or is from before a collection"
      :no_such_field => "the object has no field with that index"
      :foreign_root => "the root is another task's"
    }
  }
}
