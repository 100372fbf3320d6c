// What a caller can rely on, as claims about the results of `fit` and `fit_robustly` themselves.

import ./fitting/logistic
import ./fitting/model { are_numbers, by_day, has_emerged, is_enough, is_number }
import ./fitting/robust
import ./fitting/rules
import ./fitting/search { Search }
import ./fitting/trusted { TrustedDays }
import ./seedlings { Curve, Fit, Measurement, fit, fit_robustly }

// These say what's proved.
part claims/fit, claims/fit_robustly, claims/terms

// These only help the prover, and a caller needn't read them.
part claims/fit_lemmas, claims/fit_robustly_lemmas
