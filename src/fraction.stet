// Exact amounts that aren't negative. Their denominators multiply at every stop, and so soon
// outgrow an Int.
import big { Integer }

// It needn't be in lowest terms.
pub data Fraction { numerator: Integer, denominator: Integer }
