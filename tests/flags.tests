import exits
import ./notation { parse }

fn flags(text: Text) -> List<Int> { exits.flags(parse(text)) }

test flags {
  `x if a { y }`                                    => []
  `flag2=false flag1=false if flag1 { flag2=true }` => [1, 2]
  `while a and not flag10 { if b { } else { flag9=true } }` => [9, 10]
  `for i { if a or flag3 { x } } flag-1=true`       => [-1, 3]
  `return flag0=true`                               => [0]
}
