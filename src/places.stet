// Says where in a record a problem is.

pub type Step = field(Text) | item(Int)

// The path to a value, which prints as parent.glue[2].ttl. Items are counted from 0.
pub data Place { steps: List<Step> }

pub Place is Shown {
  fn text(self) -> Text {
    var text = ""
    for index, step in @steps {
      text.add(match step {
        :field(name) => if index == 0 { name } else { ".{name}" }
        :item(position) => "[{position}]"
      })
    }

    text
  }
}

internal fn Place.at(root: Str, path: [Step]) -> Place {
  Place { steps: [Step.field(root)].list() + path }
}

pub fn Place.item(self, index: Int) -> Place { Place { steps: @steps + [:item(index)] } }
