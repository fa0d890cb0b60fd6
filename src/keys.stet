// The keys that work the crossing, from north to south.

pub const gates: [Char; 3] = ['1', '2', '3']
pub const signals: [Char; 3] = ['a', 's', 'd']
pub const lettuce: [Char; 4] = ['z', 'x', 'c', 'v']

pub const take_back = 'u'
