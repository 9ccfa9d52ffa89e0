// A step's old and new words, with the differences marked.
import extra/diff_view
import extra/prose_diff { Paragraph, Span }
import ../../src/steps { Words }

pub view ChangedWords(before: Words, after: Words) {
  <diff_view.Prose before={paragraphs(before)} after={paragraphs(after)} whole_text={true}/>
}

fn paragraphs(words: Words) -> List<Paragraph> {
  heading = Paragraph { kind: :heading(3), spans: [Span { text: words.title }] }
  [heading] + prose_diff.from_text(words.instructions)
}
