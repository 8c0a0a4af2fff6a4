test_checkout.py::test_total
