fn stem(name: Str) -> Text { without_suffix(name, ["backup"]) }

test stem {
  "CustomersV2"                => "Customers"
  "customers(1)"               => "customers"
  "customers20240131T103000"   => "customers"
  "customers_v2_backup"        => "customers"
  "customers_backup_v2"        => "customers_backup"
  "café_31Jan24"               => "café"
  "F0101_2024-01-31"           => "F0101"
  "store_12_2024_01_31"        => "store_12"
  "customers 01-01-90_1900"    => "customers"
  "store-12-01-31-2024"        => "store-12"
  "customers_01_31_2024_10_30" => "customers"
}

test "other numbers, and what's in the middle of a name, stay" {
  name = each(
    "F0101",
    "F0101_2024",
    "F20240131",
    "A1234567890",
    "zone_7",
    "zone_123456789",
    "zone_12345678",
    "zone_12345678901",
    "zone_123456789012",
    "zone_12_2024",
    "zone_13_13_2024",
    "plot_10_20_30",
    "plot-12-34-56",
    "survey_q1",
    "sales_2024_q5",
    "rev2",
    "class_v_2",
    "engine_v8_parts",
    "sales (north)",
    "sales (1a)",
  )
  expect stem(name) == name
}

test "a suffix is only ever cut from the end" (name: Text) { expect name.starts_with(stem(name)) }
