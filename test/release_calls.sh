#!/bin/sh
# A release sees only the code that a program reaches, compiled for that program's measure. So this
# releases each call with as few others as it needs, and all the calls with each kind of measure.
. test/support/releases.sh

# Each of these is true for any measure, if `item` has a summary other than the identity.
facts='Tree.new().is_empty()
not Tree.of([item], measure).is_empty()
not Tree.new().push_front(item, measure).is_empty()
not Tree.new().push_back(item, measure).is_empty()
Tree.new().push_front(item, measure).summary(measure) == measure.of(item)
Tree.new().push_back(item, measure).first() == item
Tree.new().push_front(item, measure).last() == item
Tree.new().push_back(item, measure).pop_front(measure) is some((front, _)) and front == item
Tree.new().push_front(item, measure).pop_back(measure) is some((back, _)) and back == item
not Tree.of([item], measure).concat(Tree.of([item], measure), measure).is_empty()
Tree.of([item], measure).split(measure, summary => summary != measure.identity()).0.is_empty()
Tree.of([item], measure).split(measure, _ => Env.args().is_empty()).0.is_empty()
Tree.of([item], measure).find(measure, summary => summary != measure.identity())?.0 == item
Tree.of([item], measure).replace(item, measure, summary => summary != measure.identity())?.0 == item
Tree.of([item], measure).remove(measure, summary => summary != measure.identity())?.0 == item
Tree.new().insert(item, measure, summary => summary != measure.identity()).first() == item
Tree.of(List.filled(1000, item), measure).iter().count() == 1000
Tree.of(List.filled(1000, item), measure).iter_back().count() == 1000
Tree.of([item], measure).iter_from(measure, summary => summary != measure.identity()).count() == 1
Tree.of([item], measure).iter_back_from(measure, _ => Env.args().size > 0).count() == 1
Tree.of([item], measure).summary_between(measure, _ => true, _ => false) == measure.of(item)
Tree.of(List.filled(1000, item), measure).to_list() == List.filled(1000, item)
Tree.of([item], measure).find_from_back(measure, summary => summary != measure.identity())?.0 == item'

# Item | Summary | identity() | of(given) | combine(left, right) | an item
# All three functions of the last one use a port. The programs get no arguments, so it adds 0.
measures='Int|Int|0|given|left + right|7
F64|F64|0.0|given|left + right|1.5
u8|Bool|false|given > 0|left or right|7
Text|Text?|none|given|right else left|"a"
Text|List<Text>|[]|[given]|left + right|"a"
Int|Int|Env.args().size|given + Env.args().size|left + right + Env.args().size|7'

for call in $(sed -En 's/^pub (inline )?fn FingerTree\.([a-z_]+).*/\2/p' fingertree.stet); do
  echo "$facts" | grep -qF ".$call(" || { echo "no fact calls $call" >&2; exit 1; }
done

# ships_facts NAME MEASURE FACTS
ships_facts() {
  IFS='|' read -r item_type summary_type identity of combine item <<END
$2
END
  ships "$1" "$(echo "$3" | sed 's/.*/true/')" <<END
import local/fingertree { FingerTree, Measure }

data Chosen {}
const measure = Chosen {}
const item: $item_type = $item
type Tree = FingerTree<Chosen>

Chosen is Measure {
  Item = $item_type
  Summary = $summary_type

  fn identity(self) -> $summary_type { $identity }
  fn of(self, given: $item_type) -> $summary_type { $of }
  fn combine(self, left: $summary_type, right: $summary_type) -> $summary_type { $combine }
}

fn main() {
$(echo "$3" | sed 's/.*/  Console.print("{&}")/')
}
END
}

measure_count=$(echo "$measures" | wc -l)

for n in $(seq "$(echo "$facts" | wc -l)"); do
  ships_facts "fact_$n" "$(line $((n % measure_count + 1)) "$measures")" "$(line "$n" "$facts")"
done

for n in $(seq "$measure_count"); do
  ships_facts "measure_$n" "$(line "$n" "$measures")" "$facts"
done
