fn multiple(text: Str) -> F64? { parse_multiple(text)?.to_float() }

expect multiple("") == 1.0 and multiple("2") == 2.0 and multiple("12") == 12.0
expect multiple(each("/", "/2", "1/2")) == 0.5 and multiple(each("//", "/4")) == 0.25
expect multiple(each("3/2", "3/")) == 1.5 and multiple("3//") == 0.75 and multiple("///") == 0.125
expect multiple(each("0", "/0", "0/", "//2", "/2/", "1/2/3")) is none

expect default_unit(each("2/4", "5/8", "11/16", "2+3/8", "(2+3)/8")).to_float() == 0.0625
expect default_unit(each("3/4", "6/8", "2/2", "2+2+3/8", "C", "C|")).to_float() == 0.125
expect default_unit(each("", "none", "2/0", "slow")).to_float() == 0.125

expect parse_tempo("3/8=60") == 90 and parse_tempo(each("100", "1/4=100", "1/2 = 50")) == 100
expect parse_tempo("3/8=45") == 68 and parse_tempo("1/8=133") == 67 and parse_tempo("1/8=1") == 1
expect parse_tempo("1/16=265") == 66 and parse_tempo("1/16=267") == 67
expect parse_tempo(each("0", "1/16=1", "99999999999999999999", "-60", "1/0=60")) is none
expect parse_tempo(each("fast", "1/4", "1/4=", "=60", "C=60", "92.5", "1/4 3/8=40")) is none
