# Tests that read a tree, one to a line. For the tree 1, 2, 3, each of them turns true at 2.

# These ask for its summary, or walk it and end in different ways.
basic_reads='count > tree.summary(by_count) / 2
count > tree.iter().count() / 2
count > 1 and tree.iter().has(2)
count > 1 and tree.iter().all(item => item > 0)
count > (tree.iter().last() else 0) / 2
count > tree.iter().list().size / 2
count > tree.iter().filter(item => item > 0).size / 2'

all_reads="$basic_reads
count > tree.iter_back().map(item => item + 1).size / 2
count > tree.iter_from(by_count, it => it > 2).count()
count > tree.iter_back_from(by_count, it => it > 1).count()
count > (tree.first() else 0) and tree.last() == 3 and not tree.is_empty()
count > tree.to_list().size / 2
count > (tree.find(by_count, it => it > 1)?.1 else 0)
count > (tree.find_from_back(by_count, it => it > 1)?.1 else 0)
count > tree.summary_between(by_count, it => it > 0, it => it > 1)
count > tree.split(by_count, it => it > 1).0.summary(by_count)
count > 1 and Numbers.of([4, 5], by_count).iter().has(5)"
