// Picks out the words by which texts are compared. The jobs differ in what counts as a word and in
// which words are the same, and each difference changes what they find.
import fnv
import ./tokens

// Only the case of ASCII letters is ever ignored here, which is cheap enough for every word of
// every file.
pub table Job | counts_numbers: Bool | ignores_case: Bool {
  // Lining up lines. Only the same bytes can be shared, so a word in other capitals varies, as a
  // number does.
  aligning    | false                | false
  // Telling what kind of entry something is. Capitals say nothing about that, and nor do a
  // station's number or a race's year.
  likening    | false                | true
  // Finding a table's row in another version. Times and prices may be most of what it says.
  pairing     | true                 | true
}

// Inlined, so that each caller has a loop for just its job.
pub inline fn hashes(text: Str, job: Job) -> List<u64> {
  tokens.split(text).filter_map(token => {
    if not (token.kind is :word or (token.kind is :number and job.counts_numbers)) { return none }
    if job.ignores_case { fnv.hash_64(token.text.lower_ascii()) } else { fnv.hash_64(token.text) }
  })
}

// For finding a town that isn't a known fact yet, so these are spelled as facts are compared: with
// no case, accents or joiners. Every other sign counts, since 東京 is two of them.
pub fn folded(text: Str) -> List<Text> {
  tokens.split(text).filter_map(token => if token.is_joiner() { none } else { token.folded() })
}

fn are_same(job: Job, first: Str, second: Str) -> Bool { hashes(first, job) == hashes(second, job) }

test are_same {
  :aligning, "Mill Road, 5", "Mill-Road 6" => true
  :aligning, "Mill Road", "Mill ROAD"      => false
  :likening, "Mill Road 5", "mill ROAD 6"  => true
  :likening, "Été", "été"                  => false
  :pairing, "Start: 9:00", "START 9:00"    => true
  :pairing, "Start 9:00", "Start 9:30"     => false
}

expect folded("SÃO-Paulo, 東京 5") == ["sao", "paulo", ",", "東", "京", "5"]
