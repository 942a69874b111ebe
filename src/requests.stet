// Reads a --diet.
import ./diets { Diet }
import ./labels { read_labels }

// What one guest needs. A single dish has to meet all of these diets.
pub data Request { diets: List<Diet> } where diets.size > 0

// Reads a request in the words of a label, as in "vegan + no nuts". All of them have to be known.
pub fn Request.read(text: Str) -> Request? {
  claim (result is none) == read_labels(text).any(label => label.diet is none)
  claim if result is some(request) {
    every diet: Diet {
      request.diets.has(diet) == read_labels(text).any(label => label.diet == diet)
    }
  }

  var diets = List<Diet>()
  for label in read_labels(text) { diets.push_unique(try label.diet) }
  Request { diets }
}

pub fn Request.title(self) -> Text { @diets.map(diet => diet.title).join(" + ") }
