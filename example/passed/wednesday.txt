test_locale.py::test_switch_to_euro
test_locale.py::test_format_date
test_locale.py::test_default_currency
test_checkout.py::test_tax
test_checkout.py::test_total
test_checkout.py::test_shipping
test_auth.py::test_login
test_auth.py::test_logout
test_auth.py::test_refresh_token
test_cart.py::test_add_item
test_cart.py::test_apply_coupon
test_cart.py::test_empty_cart
