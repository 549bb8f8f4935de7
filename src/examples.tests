// Parties that several modules' tests use.
import ./riddle { Minutes, Party, Walker }

// Returns walkers with these times, who are called A, B and so on, and weigh 40, 50 and so on.
pub fn party_of(times: [Minutes]) -> Party {
  List.filled_by(times.size, i => {
    Walker { name: "{Char(u8(65 + i))}", minutes: times[i], kilos: 40 + 10 * i }
  })
}

// The party in the well-known riddle, which crosses two at a time in 17 minutes.
pub fn classic() -> Party { party_of([1, 2, 5, 10]) }
