// A plan that meets an uncertainty limit meets any easier one.
import ./plan { Plan }
import ./request { Bench, Request }
import ./sheet { Sheet }
import ./sureness { error_of, product }
import ./uncertainties

// Only the balance's error and the uncertainty limit differ.
pub spec fn differs_only_in_sureness(before: Request, after: Request) -> Bool {
  identical(after, Request {
    ..before,
    bench: Bench { ..before.bench, stated_error: after.bench.stated_error },
    limit: after.limit,
  })
}

// The limit is cleared, or else it's no lower and the error is no higher.
pub spec fn eases(before: Request, after: Request) -> Bool {
  differs_only_in_sureness(before, after)
    and if after.limit is some(raised) {
      before.limit is some(limit)
        and raised >= limit
        and error_of(after.bench) <= error_of(before.bench)
    }
}

pub proof fn eased_plan_stands(approved: Plan, wanted: Request) {
  require eases(approved.sheet.request, wanted)

  spec eased = Sheet { ..approved.sheet, request: wanted }
  claim if plan.approve(eased) returns found { found is not none }

  prove every index, vial in eased.vials {
    if vial.purpose is :sample(_) and uncertainties.meets_limit(eased, index) returns is_met {
      is_met
    }
  } by {
    if vial.purpose is :sample(_) { sample_meets_eased_limit(approved, wanted, index) }
  }
}

proof fn sample_meets_eased_limit(approved: Plan, wanted: Request, index: Size) {
  require eases(approved.sheet.request, wanted)
  require index < approved.sheet.vials.size and approved.sheet.vials[index].purpose is :sample(_)

  spec made = approved.sheet
  spec eased = Sheet { ..made, request: wanted }
  claim if uncertainties.meets_limit(eased, index) returns is_met { is_met }

  if wanted.limit is some(raised) and made.request.limit is some(limit) {
    sureness.no_sample_is_over_the_limit(approved, index)
    sureness.uncertainty_is_the_product(eased, index)
    product_grows_with_error(
      eased,
      made,
      index,
      error_of(wanted.bench),
      error_of(made.request.bench),
    )
    product_grows_with_error(eased, made, index, 0, 0)
    product_grows_with_error(made, eased, index, 0, 0)
  }
}

proof fn product_grows_with_error(first: Sheet, second: Sheet, index: Size, less: Int, more: Int) {
  require identical(first.vials, second.vials) and index < first.vials.size and 0 <= less <= more
  claim 0 <= product(first, index, less) <= product(second, index, more)

  decreases index

  if first.vials[index].source is :vial(source) and source < index {
    product_grows_with_error(first, second, source, less, more)
  }
}
