# The declarations that several scripts start their programs with.

# The start of a program that counts Ints. It has a claim of its own, which isn't about trees, so
# its release proves the package's claims again for each test that it passes.
counting='import local/fingertree { FingerTree, Measure }

data ByCount {}

const by_count = ByCount {}

ByCount is Measure {
  Item = Int
  Summary = Int

  fn identity(self) -> Int { 0 }
  fn of(self, _item: Int) -> Int { 1 }
  fn combine(self, left: Int, right: Int) -> Int { left + right }
}

type Numbers = FingerTree<ByCount>

fn label(item: Int) -> Text {
  claim not result.is_empty()

  "item {item}"
}'

# measuring_width IDENTITY OF COMBINE prints the start of a program that measures words by their
# width. The arguments are the bodies of the measure's functions, any of which may ask a font.
measuring_width() {
  cat <<END
import local/fingertree { FingerTree, Measure }

port Font {
  width(text: Str) -> Int
}

type Monospace { pixels: Int }

Monospace is Font {
  fn width(self, text: Str) -> Int { @pixels * text.size }
}

data ByWidth {}

ByWidth is Measure {
  Item = Text
  Summary = Int

  fn identity(self) -> Int { $1 }
  fn of(self, word: Text) -> Int { $2 }
  fn combine(self, left: Int, right: Int) -> Int { $3 }
}
END
}
