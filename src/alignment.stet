// Finds which words translate each other, from nothing but the pairs.
//
// This is IBM Model 1 with a leaning toward the diagonal. Each target word is shared out among the
// source words near it, by how likely each is to translate to it, and then those chances are worked
// out again from the shares. A few rounds of that settle on the words that keep turning up
// together.
import ./coverage { reach }
import ./fitting { Sample }
import ./vocabulary { first_word, unknown }

const rounds = 6

// The prior weight of a target word's having no source, where each source word has at most 1.
const no_source_prior = 0.5

// A source symbol, or `unknown` for none, and a target symbol.
pub data Link { cue: Int, symbol: Int }

// One source word that a target word might come from. `link` is a place in `Aligner.links`.
data Candidate { link: u32, prior: F32 }

fn Candidate.weight(self, chances: [F64]) -> F64 { F64(@prior) * chances[@link] }

type Aligner {
  links: Map<Link, Int>,  // how often each was the likeliest
  candidates: List<Candidate>,
  starts: List<Int>,  // where each target word's candidates start, and where the last one's end
}

// Counts how often each source word is the likeliest origin of each target word.
pub fn count_links(samples: [Sample], cue_count: Int) -> Map<Link, Int> {
  var aligner = Aligner { links: Map(), candidates: [], starts: [0] }
  for sample in samples { aligner.add(sample) }
  var chances = List.filled(aligner.links.size, 1.0)
  for _ in 0..rounds { chances = aligner.improved(chances, cue_count) }

  for word in 0..aligner.word_count() {
    best = aligner.candidates_of(word).max_by(candidate => candidate.weight(chances))
      else panic("having no source is one of every word's candidates")
    link = best.link
    aligner.links.value_at(link) += 1
  }

  aligner.links.filter((link, count) => link.cue != unknown and count > 0)
}

fn Aligner.add(edit self, sample: Sample) {
  words = sample.source.words[..]
  for at, symbol in sample.symbols {
    if symbol < first_word or sample.source.is_copy(symbol) { continue }
    @add_candidate(Link { cue: unknown, symbol }, no_source_prior)
    middle = words.size * (2 * at + 1) / (2 * (sample.symbols.size - 1))
    for position in max(middle - reach, 0)..min(middle + reach, words.size) {
      cue = words[position].symbol
      if cue != unknown {
        @add_candidate(Link { cue, symbol }, 4.0 / F32(4 + (position - middle).abs()))
      }
    }

    @starts.push(@candidates.size)
  }
}

fn Aligner.add_candidate(edit self, link: Link, prior: F32) {
  @candidates.push(Candidate { link: u32(@links.position_or_insert(link, 0)), prior })
}

fn Aligner.word_count(self) -> Int { @starts.size - 1 }

fn Aligner.candidates_of(self, word: Int) -> [Candidate] {
  @candidates[@starts[word]..@starts[word + 1]]
}

// Takes each link's chance that its source word gives its target word, and returns a better one.
fn Aligner.improved(self, chances: [F64], cue_count: Int) -> List<F64> {
  var shares = List.filled(chances.size, 0.0), totals = List.filled(cue_count, smoothing)
  for word in 0..@word_count() {
    candidates = @candidates_of(word)
    per_weight = 1.0 / candidates.sum(candidate => candidate.weight(chances))
    for candidate in candidates {
      shares[candidate.link] += candidate.weight(chances) * per_weight
    }
  }

  for at, share in shares { totals[@links.key_at(at).cue] += share }
  for at, edit share in shares { share /= totals[@links.key_at(at).cue] }
  shares
}

// This is added to each source word's total, or a rare one would claim every word in its sentences.
const smoothing = 2.0
