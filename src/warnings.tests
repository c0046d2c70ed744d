import ./convergence { Disagreement }
import ./fixtures { dispute_about, sound_findings }

test "a dispute says if it's about a spread" {
  disagreement = Disagreement { aspect: :spread, r_hat: 1.2, lowest_seed: 7, highest_seed: 3 }
  expect dispute_text(Dispute { about: "its end", disagreement })
    == "about the spread of its end (R-hat 1.20), most of all 7 and 3"
}

test "a table's warnings have all that the report would mark or name" {
  var found = sound_findings()
  expect for_table(found) is none

  found.samples[0].misfit = :too_old
  expect for_table(found) == """
    strata: the table doesn't show these warnings.

    Samples that disagree with their layer:
      post is too old for pit

    """

  found.phases[1].dispute = dispute_about("its end")
  found.gaps[0].is_settled = false
  found.samples[1].is_settled = false
  expect for_table(found) == """
    strata: the table doesn't show these warnings.

    Samples that disagree with their layer:
      post is too old for pit

    Phase Kiln is UNSETTLED
    The gap between Camp and Kiln is UNSETTLED
    Sample slag is UNSETTLED

    Don't rely on what's UNSETTLED. Try more --sweeps, or leave out a sample that disagrees.
      Kiln: the chains disagree about its end (R-hat 1.50), most of all 3 and 1

    """
}

test "a gap or a sample is warned of even if every phase is settled" {
  var found = sound_findings()
  is_gap = each(true, false)
  if is_gap { found.gaps[0].is_settled = false } else { found.samples[1].is_settled = false }
  expect for_table(found) == """
    strata: the table doesn't show these warnings.

    {if is_gap { "The gap between Camp and Kiln" } else { "Sample slag" }} is UNSETTLED

    Don't rely on what's UNSETTLED. Try more --sweeps, or leave out a sample that disagrees.

    """
}
