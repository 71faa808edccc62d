{
  "tables": [
    {
      "name": "order_lines",
      "rows": 5,
      "columns": [
        {
          "name": "order_id",
          "distinct_values": 3,
          "missing_rows": 0,
          "is_unique": false
        },
        {
          "name": "line_no",
          "distinct_values": 2,
          "missing_rows": 0,
          "is_unique": false
        }
      ]
    },
    {
      "name": "returns",
      "rows": 4,
      "columns": [
        {
          "name": "order_id",
          "distinct_values": 2,
          "missing_rows": 0,
          "is_unique": false
        },
        {
          "name": "line_no",
          "distinct_values": 3,
          "missing_rows": 0,
          "is_unique": false
        }
      ]
    }
  ],
  "relationships": [],
  "composite_relationships": [
    {
      "source": {
        "table": "returns",
        "columns": [
          "order_id",
          "line_no"
        ]
      },
      "rows": 4,
      "distinct_values": 3,
      "missing_rows": 0,
      "is_ambiguous": false,
      "explanations": [
        {
          "target": {
            "table": "order_lines",
            "columns": [
              "order_id",
              "line_no"
            ]
          },
          "verdict": "possible",
          "cardinality": "many_to_one",
          "target_values": 5,
          "shared_values": 2,
          "matched_rows": 3,
          "orphan_values": 1,
          "orphan_rows": 1,
          "orphan_examples": [
            {
              "values": [
                "2",
                "3"
              ],
              "rows": 1
            }
          ],
          "inner_join_rows": 3,
          "left_join_rows": 4
        }
      ]
    }
  ],
  "warnings": [
    {
      "left": {
        "table": "order_lines",
        "column": "order_id"
      },
      "right": {
        "table": "returns",
        "column": "order_id"
      },
      "shared_values": 2,
      "left_matched_rows": 4,
      "right_matched_rows": 4,
      "inner_join_rows": 8,
      "instead": [
        {
          "source": {
            "table": "returns",
            "columns": [
              "order_id",
              "line_no"
            ]
          },
          "target": {
            "table": "order_lines",
            "columns": [
              "order_id",
              "line_no"
            ]
          }
        }
      ]
    },
    {
      "left": {
        "table": "order_lines",
        "column": "line_no"
      },
      "right": {
        "table": "returns",
        "column": "line_no"
      },
      "shared_values": 2,
      "left_matched_rows": 5,
      "right_matched_rows": 3,
      "inner_join_rows": 7,
      "instead": [
        {
          "source": {
            "table": "returns",
            "columns": [
              "order_id",
              "line_no"
            ]
          },
          "target": {
            "table": "order_lines",
            "columns": [
              "order_id",
              "line_no"
            ]
          }
        }
      ]
    }
  ],
  "skipped": []
}
