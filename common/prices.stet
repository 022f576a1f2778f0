// What each kind of work costs, in steps of a review's effort.
//
// A step is the simplest work, such as updating one count. Slower work is charged more, so that an
// effort takes about as long whatever it's spent on. The prices are only rough, but changing one
// changes where a search stops, and so can change its answer.

// For each item and each entry of a conflict. A greedy guess goes over them several times, where a
// branch goes over them once.
pub const greedy_entry = 4

// For each fact or row that an outward guess looks up in a Set.
pub const screen_entry = 5

// For each fact that's gathered into a link. That adds it to a Set or a Map, which has to grow.
pub const link_fact = 10

// For each fact behind a conflict, which is put in a Set and then sorted.
pub const conflict_fact = 10

// For each digit that the tableau works on, and each weight of a sum that gives a fact alone. These
// are big integers that are kept in Maps.
pub const sum_entry = 20

// For each field of each member, and each recipient, in a round. Besides its search, a round copies
// what its members know several times, and checks each viewer.
pub const round_entry = 20
