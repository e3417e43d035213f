// Lays out the report that the inspector reads.
import ./survey { Survey }
import ./units { feet_text }

pub fn write(survey: Survey) -> Text {
  samples = survey.samples.size.with_noun("sample", "samples")
  "{samples} over {feet_text(survey.end() - survey.start())} ft\n"
}
