// The expected values are from mpmath, to 55 figures.
import ./helpers { written }

test "pi is right" {
  expect pi.to_figures(55) == written("3.141592653589793238462643383279502884197169399375105821")
}

test "square roots are right" {
  (x, expected) = each(
    ("0", "0.0"),
    ("1.21", "1.1"),
    ("2", "1.414213562373095048801688724209698078569671875376948073"),
    ("3e-301", "5.477225575051661134569697828008021339527446949979832542e-151"),
    ("5e300", "2.236067977499789696409173668731276235440618359611525724e150"),
  )
  expect sqrt(written(x)).to_figures(55) == written(expected)
}

test "powers of e are right" {
  (x, expected) = each(
    ("0", "1.0"),
    ("1", "2.718281828459045235360287471352662497757247093699959575"),
    ("-0.3", "0.7408182206817178660668737793178168721822512319990063483"),
    ("1e-40", "1.0000000000000000000000000000000000000001"),
    ("709", "8.218407461554972189241372386597816393244505967100303152e307"),
    ("-709", "1.216780750623423065516434670348719978487679401404069073e-308"),
  )
  expect exp(written(x)).to_figures(55) == written(expected)
}

test "logarithms are right, even just beside 1" {
  (x, expected) = each(
    ("1", "0.0"),
    ("0.5", "-0.6931471805599453094172321214581765680755001343602552541"),
    ("2.001", "0.6936470556015963573312957370415408057810793206996103446"),
    ("1.00000000000000000001", "9.999999999999999999950000000000000000000333333333333333e-21"),
    ("0.99999999999999999999", "-1.000000000000000000005000000000000000000033333333333333e-20"),
    ("3e-301", "-691.9795007025396411980201826230711007832840575194379163"),
    ("5e300", "692.3849658106478055799981957385354499198560479429004105"),
  )
  expect ln(written(x)).to_figures(55) == written(expected)
}

test "logarithms to base 10 are right" {
  (x, expected) = each(
    ("2", "0.3010299956639811952137388947244930267681898814621085413"),
    ("1000", "3.0"),
    ("1e-300", "-300.0"),
  )
  expect log10(written(x)).to_figures(55) == written(expected)
}

test "sines are right, for tiny and huge angles too" {
  (x, expected) = each(
    ("0", "0.0"),
    ("1", "0.8414709848078965066525023216302989996225630607983710657"),
    ("-2", "-0.9092974268256816953960198659117448427022549714478902684"),
    ("3.14", "0.001592652916486952540541436324443261443240527819026874185"),
    ("5", "-0.9589242746631384688931544061559939733524615439646017781"),
    ("1e-300", "1.0e-300"),
    ("1e9", "0.5458434494486995642443872708975145289950229302628922077"),
  )
  expect sin(written(x)).to_figures(55) == written(expected)
}

test "cosines are right" {
  (x, expected) = each(
    ("0", "1.0"),
    ("1", "0.5403023058681397174009366074429766037323104206179222277"),
    ("-2", "-0.4161468365471423869975682295007621897660007710755448908"),
    ("1.57", "0.0007963267107333254854085336453541858801753940197661178653"),
    ("-1e9", "0.8378871813639023343897756435515723560595769480881178786"),
  )
  expect cos(written(x)).to_figures(55) == written(expected)
}

test "the angle to a point is right, in every direction" {
  (x, y, expected) = each(
    ("1", "0", "0.0"),
    ("0", "1", "1.57079632679489661923132169163975144209858469968755291"),
    ("-1", "0", "3.141592653589793238462643383279502884197169399375105821"),
    ("2", "1", "0.4636476090008061162142562314612144020285370542861202638"),
    ("3", "2", "0.5880026035475675512456110806250854276017072460559243537"),
    ("2", "-3", "-0.9827937232473290679857106110146660144968774536316285568"),
    ("-1", "7", "1.712693381399060542044173308742304525106366458416016983"),
    ("-5", "-1", "-2.944197093739912480092593618084712590749584295587253719"),
    ("1", "1e-300", "1.0e-300"),
  )
  expect angle_to(written(x), written(y)).to_figures(55) == written(expected)
}
