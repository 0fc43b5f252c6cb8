// The list of files aboard: how long each is, and when the spacecraft will overwrite it.
import csv
import /src/ranges { Offset, max_offset }

pub data Product {
  file: FileName,
  size: Offset,
  overwritten_at: Moment?,  // none if no overwrite is scheduled
}

Product is csv.Csv

// A path below the surveyed folder. Each file has one spelling, so it can't be listed under two.
pub type FileName = Text
  where is_plain_path(it), "must be a relative path with no empty, . or .. part"

fn is_plain_path(path: Str) -> Bool {
  not path.has(0) and path.split('/').all(part => part != "" and part != "." and part != "..")
}

pub type Problem = no_header | listed_twice(line: Size, file: Text) | too_large(line: Size)

pub Problem is Shown {
  fn text(self) -> LogLine {
    match self {
      :no_header => "the first line must name the columns file, size and overwritten_at"
      :listed_twice(line, file) => "line {line}: {file} is listed twice"
      :too_large(line) => "line {line}: the sizes add up to more than 2^62 bytes"
    }
  }
}

pub type Manifest { pub readonly products: List<Product>, positions: Map<Text, Size> }
  claim every position, product in @products { @positions.get(product.file) == position }
  claim every file, position in @positions {
    position < @products.size and @products[position].file == file
  }

pub fn Manifest.parse(text: Str) -> Manifest {
  var rows = csv.named_reader(text, ',')
  if not ["file", "size", "overwritten_at"].all(column => rows.names.has(column)) {
    fail Problem.no_header
  }

  var products = List<Product>(), positions = Map<Text, Size>(), total: Offset = 0
  while rows.next() {
    product = rows.decode<Product>()
    if positions.has(product.file) { fail Problem.listed_twice(rows.line, product.file) }

    // With this limit, no count of bytes over all the files can overflow.
    if product.size > max_offset - total { fail Problem.too_large(rows.line) }
    total += product.size
    positions[product.file] = products.size
    products.push(product)
  }

  Manifest { products, positions }
}

// Returns where the file is in `products`.
pub fn Manifest.find(self, file: Str) -> Size? {
  claim if result is some(found) { found < @products.size }
  claim every position, product in @products { (product.file == file) == (result == position) }

  @positions.get(file)
}
