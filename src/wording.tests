expect kilograms(0) == "0.0 kg" and kilograms(1) == "0.1 kg"
expect kilograms(1_234_500) == "1,234.5 kg" and kilograms(999_901) == "1,000.0 kg"
