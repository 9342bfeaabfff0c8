part of shares

// A family weighs exactly what its best member would if each family had only its best.
pub proof fn only_the_best_count(skills: [Int], family: [Int], best_skills: [Int], apart: [Int]) {
  require skills.size == family.size and best_skills.size == apart.size
  require every b in 0..apart.size {
    every a in 0..b { apart[a] != apart[b] }
  }

  claim if best_members(skills, family) returns best
      and best_skills == best.map(at => skills[at])
      and by_family(skills, family) returns together
      and by_family(best_skills, apart) returns alone {
    every place, leader in best {
      total(together, family, family[leader]) == alone[place].units
    }
  }

  if best_members(best_skills, apart) returns all {
    prove all == range_list(0, apart.size)
    prove all.map(at => best_skills[at]) == best_skills
  }
}
